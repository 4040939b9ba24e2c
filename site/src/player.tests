// What the page tests do and read, in a player's terms.
import test_tabs { BrowserTab, css }

// The dice that cup 1 hides, and a twin of cup 4's.
pub const first_dice = "1 3 / 1 2 4"
pub const ordinary_dice = "1 2 3 4 / 1 2 3 4"

pub fn speech(tab: BrowserTab) -> Text { tab.texts(css(".speech")).join(" ") }
pub fn tally(tab: BrowserTab) -> Text { tab.texts(css(".tally")).join(" ") }
pub fn sums(tab: BrowserTab) -> Text { tab.texts(css(".sum")).join(" ") }
pub fn hidden_row(tab: BrowserTab) -> Text { tab.texts(css(".hidden-count")).join(" ") }
pub fn your_row(tab: BrowserTab) -> Text { tab.texts(css(".your-count")).join(" ") }
pub fn stars(tab: BrowserTab) -> Text { tab.texts(css(".ending .stars")).join(" ") }
pub fn is_over(tab: BrowserTab) -> Bool { tab.count(css(".ending")) > 0 }
pub fn is_asking(tab: BrowserTab) -> Bool { tab.count(css("dialog")) > 0 }

pub fn carve(tab: BrowserTab, faces: [Int]) {
  for face in faces { tab.click("Carve {face}") }
}

// The tests write dice as in "1 3 / 1 2 _", where _ is a blank face.
pub fn written(set: [List<Int>]) -> Text {
  set.map(die => die.map(face => "{face}").join(" ")).join(" / ")
}

pub fn bench(tab: BrowserTab) -> Text {
  List
    .filled_by(dice_count(tab), die => {
      List.filled_by(side_count(tab, die), side => face_at(tab, die, side)).join(" ")
    })
    .join(" / ")
}

fn dice_count(tab: BrowserTab) -> Int { tab.count(css(".bench .die")) }
fn side_count(tab: BrowserTab, die: Int) -> Int { tab.count(css("[id^=face-{die}-]")) }

fn face_at(tab: BrowserTab, die: Int, side: Int) -> Text {
  label = tab.name_of(css("#face-{die}-{side}"))
  label.replace("Die {die + 1}, face {side + 1}: ", "").replace("blank", "_")
}

// Reshapes the bench as these dice, and types each face that differs. None can be above 9.
pub fn set_bench(tab: BrowserTab, dice: Str) {
  rows = dice.split('/').list()
  if dice_count(tab) < rows.size { tab.click("Add a die") }
  if dice_count(tab) > rows.size { tab.click("Remove a die") }
  for die, row in rows {
    faces = row.words().list()
    while side_count(tab, die) < faces.size { tab.click("Add a face to die {die + 1}") }
    while side_count(tab, die) > faces.size { tab.click("Take a face off die {die + 1}") }
    for side, face in faces {
      if face_at(tab, die, side) == face { continue }
      tab.click(css("#face-{die}-{side}"))
      tab.press(if face == "_" { "backspace" } else { face })
    }
  }
}

// The faces that a hint has marked, each as its die and its side.
pub fn marked_faces(tab: BrowserTab) -> Text {
  var found = List<Text>()
  for die in 0..3 {
    for side in 0..6 {
      face = css("#face-{die}-{side}.marked[aria-description]")
      if tab.count(face) > 0 { found.push("{die + 1}.{side + 1}") }
    }
  }

  found.join(" ")
}

// Asks for a hint, and returns the bench.
pub fn take_hint(tab: BrowserTab) -> Text {
  tab.click("Ask for a hint")
  bench(tab)
}

pub fn win(tab: BrowserTab, dice: Str) {
  set_bench(tab, dice)
  tab.click("Guess these dice")
  expect is_over(tab)
}

pub fn lift(tab: BrowserTab) {
  tab.click("Lift the cup")
  tab.click("Show me the dice")
}

pub fn start_over(tab: BrowserTab) {
  tab.click("Play it again")
  tab.click("Cover the dice")
}

// Opens a cup from "All cups".
pub fn choose(tab: BrowserTab, title: Str) {
  tab.click("All cups")
  tab.click(css(".cups:not(#unfinished) strong", text: title))
}

// Asks about every total, and returns the answers.
pub fn uncover_all(tab: BrowserTab) -> Text {
  for total in tab.texts(css(".total")) { tab.click("Ask about {total}") }
  hidden_row(tab)
}

pub fn unfold_sets(tab: BrowserTab) {
  if tab.count(css(".ending > button")) > 0 { tab.click(css(".ending > button")) }
}

// The ending's cards, as in "Twin: 1 2 / 1 3 5".
pub fn sets(tab: BrowserTab) -> List<Text> {
  labels = tab.texts(css(".set .eyebrow"))
  List.filled_by(labels.size, i => {
    rows = ".set:nth-child({i + 1}) .die-row"
    faces =
      List.filled_by(tab.count(css(rows)), die => tab.name_of(css("{rows}:nth-child({die + 2})")))
    "{labels[i]}: {faces.join(" / ")}"
  })
}
