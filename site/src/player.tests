// What the page tests do and read, in a player's terms.
import json
import test_tabs { BrowserTab, css, open_blank_tab }
import ./rules/dice { Dice }

pub fn speech(tab: BrowserTab) -> Text { tab.texts(css(".speech")).join(" ") }
pub fn tally(tab: BrowserTab) -> Text { tab.texts(css(".tally")).join(" ") }
pub fn sums(tab: BrowserTab) -> Text { tab.texts(css(".sum")).join(" ") }
pub fn hidden_row(tab: BrowserTab) -> Text { tab.texts(css(".hidden-count")).join(" ") }
pub fn your_row(tab: BrowserTab) -> Text { tab.texts(css(".your-count")).join(" ") }

pub fn carve(tab: BrowserTab, faces: [Int]) {
  for face in faces { tab.click("Carve {face}") }
}

// The bench's faces, as in "1 3 / 1 2 blank".
pub fn bench(tab: BrowserTab) -> Text {
  List
    .filled_by(tab.count(css(".bench .die")), die => {
      List
        .filled_by(tab.count(css("[id^=face-{die}-]")), side => {
          tab.name_of(css("#face-{die}-{side}")).replace("Die {die + 1}, face {side + 1}: ", "")
        })
        .join(" ")
    })
    .join(" / ")
}

// Carves the whole bench from the keyboard, as in "1 3 / 1 2 _". It has to have that shape already.
pub fn set_bench(tab: BrowserTab, faces: Str) {
  for die, row in faces.split('/').list() {
    for side, face in row.words().list() {
      tab.press_in(css("#face-{die}-{side}"), if face == "_" { "backspace" } else { face })
    }
  }
}

// Asks for a hint, and returns the bench, with _ for a blank face.
pub fn take_hint(tab: BrowserTab) -> Text {
  tab.click("Ask for a hint")
  bench(tab).replace("blank", "_")
}

pub fn lift(tab: BrowserTab) {
  tab.click("Lift the cup")
  tab.click("Show me the dice")
}

// Asks about every total, and returns the answers.
pub fn uncover_all(tab: BrowserTab) -> Text {
  for total in tab.texts(css(".total")) { tab.click("Ask about {total}") }
  hidden_row(tab)
}

// The ending's cards, as in "Twin: 1 2 / 1 3 5".
pub fn sets(tab: BrowserTab) -> List<Text> {
  labels = tab.texts(css(".set .eyebrow"))
  List.filled_by(labels.size, i => {
    rows = ".set:nth-child({i + 1}) .die-row"
    faces =
      List.filled_by(tab.count(css(rows)), die => tab.name_of(css("{rows}:nth-child({die + 2})")))
    "{labels[i]}: {faces.join(" / ")}"
  })
}

// Opens the ending of a cup on the shelf, from a save in which these dice won it.
pub fn open_ending(cup: Int, winner: Dice, browser: Str = "tab") -> BrowserTab {
  tab = open_blank_tab(browser: browser)
  save = `{"cups":{"CUP":{"moves":[{"guess":DICE}]}}}`.replace("CUP", "{cup}")
  tab.store(:local, "dice-under-the-cup", save.replace("DICE", json.encode(winner)))
  tab.visit("/?cup={cup}")
  tab
}
