import test_tabs { BrowserTab, css, open_tab, wait }
import ./player { carve, hidden_row, sets, speech, stars, sums, tally, your_row }

with test_tabs

// The first cup hides 1 3 and 1 2 4, whose bars from 2 to 8 are 1 1 1 2 0 1 0.
test "at first the clues show, and every bar is covered" {
  tab = open_tab("/")
  expect tab.texts(css(".clues li"))
    == ["Two dice, with 2 and 3 faces", "Every die has a 1", "No face is above 4"]
  expect tab.texts(css(".total")).join(" ") == "2 3 4 5 6 7 8"
  expect hidden_row(tab) == "? ? ? ? ? ? ?"
  expect tab.count(css(".block")) == 0
}

test "naming a total uncovers its bar, with a block for each way" {
  tab = open_tab("/")
  tab.click("Ask about 5")
  expect speech(tab) == "My dice make 5 in exactly 2 ways."
  tab.click("Ask about 6")
  expect speech(tab) == "There's no way at all for my dice to make 6."
  expect hidden_row(tab) == "? ? ? 2 0 ? ?"
  expect tab.count(css(".block")) == 2 and tab.count(css("#total-5 .block")) == 2
  expect tab.attribute(css("#total-5 .block:nth-child(2)"), "y") == "50%"
}

test "a screen reader is told both counts" {
  tab = open_tab("/")
  carve(tab, [4, 2])
  tab.click("Ask about 5")
  expect tab.name_of(css("#total-5")) == "Total 5: the hidden dice have 2 ways"
  expect tab.attribute(css("#total-5"), "aria-description") == "The dice on top have 1 way"
}

test "the arrow keys move along the chart without asking" {
  tab = open_tab("/")
  tab.focus("Ask about 2")
  for key in ["left", "right", "right", "enter"] { tab.press(key) }
  expect hidden_row(tab) == "? ? 1 ? ? ? ?"
}

test "the player's chart grows with each cut, on top of the hidden one" {
  tab = open_tab("/")
  expect your_row(tab) == "1 0 0 0 0 0 0"
  carve(tab, [2, 2])
  expect your_row(tab) == "1 2 1 0 0 0 0"
  expect tab.attribute(css("#total-3 .outline"), "height") == "50%"
  expect tab.attribute(css("#total-4 .outline"), "y") == "75%"
  expect tab.count(css("#face-0-1 circle")) == 2

  for total in [3, 4, 5] { tab.click("Ask about {total}") }
  expect ["over", "agrees", "short"].map(fit => tab.texts(css(".{fit} .total")).join(" "))
    == ["3", "4", "5"]
}

test "both charts shrink for a tall bar, but only once it's uncovered" {
  tab = open_tab("/?cup=8")
  expect tab.attribute(css("#total-2 .outline"), "height") == "25%"
  tab.click("Ask about 7")
  expect tab.attribute(css("#total-2 .outline"), "height") == "12.5%"
  expect tab.attribute(css("#total-7 .block:nth-child(6)"), "y") == "25%"
}

// These hide 1 1 3 6 / 1 3 6 7 and 1 2 6 7 / 1 1 2 3. They have the same par, and the same bars at
// 2 and at 14, but not at 3.
test "two cups look alike for as long as their answers are alike" {
  tabs = [open_tab("/?cup=apprentice-0"), open_tab("/?cup=apprentice-7", browser: "phone")]
  expect looks(tabs[0]) == looks(tabs[1])
  for tab in tabs {
    tab.click("Ask about 14")
    carve(tab, [2, 2, 2, 2, 3, 7])
    tab.click("Guess these dice")
    tab.hover("Ask about 3")
  }

  expect looks(tabs[0]) == looks(tabs[1])
  for tab in tabs { tab.click("Ask about 3") }
  expect looks(tabs[0]) != looks(tabs[1])
}

// All that shows apart from the cup's number, and the shapes and colors that hold no text.
fn looks(tab: BrowserTab) -> (Text, List<Int>, Text?) {
  (
    tab.screen().replace(tab.address(), "").replace(tab.texts(css("hgroup .eyebrow"))[0], ""),
    [".block", ".found", ".over", ".short", ".agrees", ".too-many"].map(it => tab.count(css(it))),
    tab.attribute(css("#total-2 .outline"), "height"),
  )
}

test "a face can be carved again or erased, and Undo takes back even Clear" {
  tab = open_tab("/")
  expect tab.is_disabled("Undo") and tab.is_disabled("Clear")
  carve(tab, [2, 3, 4])
  tab.click("Die 1, face 2: 2")
  carve(tab, [4])
  expect your_row(tab) == "1 0 1 2 0 1 1"
  tab.click("Erase this face")
  expect your_row(tab) == "1 0 1 1 0 0 0"
  tab.click("Clear")
  expect your_row(tab) == "1 0 0 0 0 0 0"
  for _ in 0..2 { tab.click("Undo") }
  expect your_row(tab) == "1 0 1 2 0 1 1"
}

test "Clear and Undo give back no coin, and cover no bar" {
  tab = open_tab("/")
  tab.click("Ask about 5")
  carve(tab, [2])
  for button in ["Clear", "Undo", "Undo"] {
    tab.click(button)
    expect hidden_row(tab) == "? ? ? 2 ? ? ?" and tally(tab) == "1 coin spent · par is 5"
  }
}

test "dice can be carved from the keyboard" {
  tab = open_tab("/")
  tab.click("Die 1, face 2: blank")
  for key in ["9", "0", "ctrl+5", "2", "left", "left", "left", "up"] { tab.press(key) }
  expect tab.is_focused("Die 1, face 2: 10")
  expect tab.texts(css("#face-0-1 text")) == ["10"]
  expect tab.is_visible("Die 2, face 2: 2")
  for key in ["backspace", "left", "down"] { tab.press(key) }
  expect tab.is_visible("Die 1, face 2: blank") and tab.is_focused("Die 1, face 1: 1")
}

test "carving goes on after the picked face is taken away" {
  tab = open_tab("/")
  expect tab.is_disabled("Take a face off die 1")
  tab.click("Add a die")
  tab.click("Die 3, face 2: blank")
  tab.click("Remove a die")
  carve(tab, [3])
  expect tab.is_visible("Die 1, face 2: 3")
}

test "a wrong guess reveals the lowest disagreement, and is paid for once" {
  tab = open_tab("/")
  tab.double_click("Ask about 7")
  expect tally(tab) == "1 coin spent · par is 5"
  carve(tab, [2, 3, 4])
  tab.double_click("Guess these dice")
  expect speech(tab)
    == "No. Our charts first disagree at 6, where my dice have 0 ways and your guess had 1."
  expect tab.texts(css(".missed .total")) == ["6"]
  expect hidden_row(tab) == "1 1 1 2 0 1 ?"
  expect tally(tab) == "3 coins spent · par is 5"
  expect tab.count(css(".coin")) == 5 and tab.count(css(".coin.spent")) == 3

  // Her answer is about the guess, and not about what has been carved since.
  carve(tab, [1])
  expect speech(tab).ends_with("your guess had 1.")
}

test "a miss gives the dice maker's count and then the player's" {
  tab = open_tab("/?cup=2")
  carve(tab, [2, 3, 4, 4])
  tab.click("Guess these dice")
  expect speech(tab)
    == "No. Our charts first disagree at 3, where my dice have 2 ways and your guess had 1."
}

test "the advice follows the bench, and blank faces can't be guessed" {
  tab = open_tab("/")
  expect tab.is_visible("3 faces are still blank.") and tab.is_disabled("Guess these dice")
  tab.click("Ask about 3")
  expect tab.is_visible("Your dice need more ways to make 3.")
  carve(tab, [2, 4, 2])
  expect tab.is_visible("Your dice make 3 in too many ways.")
  carve(tab, [4])
  expect tab.is_visible("Nothing that you've uncovered rules these dice out.")
  for _ in 0..3 { tab.click("Raise this face by 1") }
  expect tab.is_visible("Your dice can make a total that's off the chart.")
}

test "a guess can first go wrong beyond the end of the chart" {
  tab = open_tab("/")
  carve(tab, [3, 2, 4])
  tab.click("Add a face to die 1")
  tab.press_in("Die 1, face 3: blank", "9")
  tab.click("Guess these dice")
  expect speech(tab)
    == "No. Our charts first disagree at 10, where my dice have 0 ways and your guess had 1."
}

test "two dice can first go wrong below the chart of three, which uncovers nothing and is free" {
  tab = open_tab("/?cup=7")
  tab.click("Remove a die")
  carve(tab, [1, 2, 2])
  expect tab.texts(css(".advice"))
    == ["Your dice have 6 combinations, and the hidden dice have 18. Add or take off faces."]
  tab.click("Guess these dice")
  expect speech(tab)
    == "No. Our charts first disagree at 2, where my dice have 0 ways and your guess had 2."
  expect hidden_row(tab) == "? ? ? ? ? ? ? ? ? ? ? ? ?" and tally(tab).starts_with("0 coins spent")
}

test "the right dice, in any order, lift the cup and uncover the whole chart" {
  tab = open_tab("/")
  carve(tab, [3, 4, 2])
  expect tab.count(css(".found")) == 0
  tab.click("Guess these dice")
  expect tab.is_focused(css("h2", text: "You found the very dice!"))
  expect speech(tab) == "Every bar matches, and so does every face. Well carved."
  expect hidden_row(tab) == "1 1 1 2 0 1 0" and your_row(tab) == hidden_row(tab)
  expect tab.count(css(".found")) == 5 and tab.count(css(".found circle")) == 11
  expect sets(tab) == ["Under the cup: 1 3 / 1 2 4"]
  expect tab.is_visible("The search found no twins among sets of two dice.")
  expect stars(tab) == "★★★"
}

test "going over par costs a star" {
  tab = open_tab("/")
  for total in 2..=7 { tab.click("Ask about {total}") }
  carve(tab, [3, 2, 4])
  tab.click("Guess these dice")
  expect stars(tab) == "★★☆"
  expect tab.count(css(".coin.over-par")) == 1
}

test "failed guesses count against the stars, in the ending and on the shelf" {
  tab = open_tab("/")
  for total in [7, 8] { tab.click("Ask about {total}") }

  // The first three go wrong at 3, 4 and 6.
  for faces in [[4, 3, 4], [4, 2, 4], [2, 3, 4], [3, 2, 4]] {
    if tab.is_enabled("Clear") { tab.click("Clear") }
    carve(tab, faces)
    tab.click("Guess these dice")
  }

  expect tally(tab) == "8 coins spent · par is 5"
  expect tab.name_of(css(".ending .stars")) == "1 of 3 stars"
  tab.click("All cups")
  expect tab.texts(css(".cup-card .note"))[0] == "d2 + d3 ★☆☆"
}

test "ordinary dice win against Sicherman's, and the ending shows the whole family" {
  tab = open_tab("/?cup=4")
  carve(tab, [2, 3, 4, 2, 3, 4])
  tab.click("Guess these dice")
  expect tab.is_visible("You carved a twin!") and speech(tab).starts_with("Those aren't my dice")
  expect sets(tab) == [
    "Under the cup: 1 2 2 3 / 1 3 3 5",
    "Your twin · ordinary dice!: 1 2 3 4 / 1 2 3 4",
    "Twin: 1 2 / 1 2 3 3 4 4 5 6",
    "Twin: 1 3 / 1 2 2 3 3 4 4 5",
  ]

  // It's her dice that lie under the cup, and the first has 8 pips where the player's has 10.
  expect tab.count(css(".found .tint-0 circle")) == 8
  expect tab.texts(css(".twin-count")) == [
    "The search found 2 other twins among sets of two dice, with different faces and the very same chart. Pick a set to lay it on top.",
  ]
  expect tab.texts(css(".set[aria-pressed=true] .eyebrow")) == ["Your twin · ordinary dice!"]
  tab.click(css(".set:nth-child(4)"))
  expect sums(tab) == "2 3 3 4 4 5 5 6 4 5 5 6 6 7 7 8"
  expect hidden_row(tab) == "1 2 3 4 3 2 1 0 0 0 0" and your_row(tab) == hidden_row(tab)
}

test "dice of another shape win too" {
  tab = open_tab("/?cup=4")
  for _ in 0..2 { tab.click("Take a face off die 1") }
  for _ in 0..4 { tab.click("Add a face to die 2") }
  carve(tab, [3, 2, 2, 3, 3, 4, 4, 5])
  tab.click("Guess these dice")
  expect sets(tab)[1] == "Your twin: 1 3 / 1 2 2 3 3 4 4 5"
}

test "two dice can win against three, with no 1 and a face above the clue's limit" {
  tab = open_tab("/?cup=7")
  tab.click("Remove a die")
  for _ in 0..4 { tab.click("Add a face to die 1") }
  tab.click("Die 1, face 1: 1")
  for face in [2, 4, 6, 5, 7, 9, 2, 2] { tab.press("{face}") }
  tab.click("Guess these dice")
  expect sets(tab) == ["Under the cup: 1 4 / 1 2 2 / 1 3 5", "Your twin: 1 2 2 / 2 4 5 6 7 9"]
  expect tab.is_visible("The search found no other twins among sets of three dice.")
}

test "a long list of twins is folded at first" {
  tab = open_tab("/?cup=9")
  carve(tab, [2, 5, 6, 3, 3, 5, 5, 7])
  tab.click("Guess these dice")
  expect tab.has_text(css(".twin-count"), "found 10 twins among sets of two dice,")
    and sets(tab).size == 6
  tab.click("Show 5 more")
  expect Set.of(sets(tab)).size == 11
}

test "the table of sums has each combination, and marks those that make a total" {
  tab = open_tab("/")
  carve(tab, [2, 3, 4])
  expect sums(tab) == "2 4 5 3 5 6"
  tab.hover("Ask about 5")
  expect tab.texts(css(".sum.spotlit")) == ["5", "5"]
  expect tab.is_visible("These dice make 5 in 2 ways.")
  tab.click("Ask about 6")
  expect tab.texts(css(".sum.too-many")) == ["6"]
}

test "three dice have a table of sums for each face of the first" {
  tab = open_tab("/?cup=7")
  carve(tab, [5, 2, 2, 3])
  expect sums(tab) == "3 5 4 6 4 6 7 9 8 10 8 10"
  expect your_row(tab) == "1 2 1 2 1 2 1 2 0 0 0 0 0"
}

test "the help's example shows as many ways as it says" {
  tab = open_tab("/")
  tab.click("How to play")
  expect tab.is_visible("make 7 in three ways:")
  expect tab.count(css(".way")) == 3 and tab.count(css(".way circle")) == 21
  tab.press("escape")
  expect tab.count(css(".way")) == 0
}

test "the help explains hints and lifting the cup" {
  tab = open_tab("/")
  tab.click("How to play")
  expect tab.texts(css(".stuck h3")) == ["Stuck? Ask for a hint", "Or lift the cup"]
  expect tab.has_text(css(".stuck"), "costs 2 coins, and a game with one earns two stars at most")
  expect tab.has_text(css(".stuck"), "ends the game with no stars")
}

test "the largest cup and its ending fit a phone" {
  tab = open_tab("/?cup=12")
  tab.resize(360, 740)
  carve(tab, [2, 4, 5, 3, 6, 8, 2, 2, 5, 6, 6])
  expect not tab.overflows_horizontally(css("html"))
  tab.click("Guess these dice")
  tab.click("Show 69 more")
  expect not tab.overflows_horizontally(css("html"))
}

test "on a phone, a miss brings its bar into sight" {
  tab = open_tab("/?cup=11")
  tab.resize(360, 500)
  carve(tab, [2, 2, 7, 8, 8, 4, 5, 8, 9, 12])
  tab.click("Raise this face by 1")
  tab.click("Guess these dice")
  wait(1s)
  bar = tab.bounding_box(css("#total-13.missed"))
  expect bar.x + bar.width <= 360.0 and bar.y >= 0.0
  expect tab.bounding_box(css(".speech")).y >= 0.0
}

test "a double click on the shelf doesn't ask a question of the chart behind it" {
  tab = open_tab("/")
  tab.resize(1280, 800)
  tab.click("All cups")
  card = css(".cup-card strong", text: "Snake Eyes")
  expect tab.bounding_box(card).overlaps(tab.bounding_box(css(".totals")))
  tab.double_click(card)
  expect tally(tab) == "0 coins spent · par is 6"
}

test "typing carves after a number has been clicked" {
  tab = open_tab("/")
  carve(tab, [3])
  tab.press("2")
  expect tab.is_visible("Die 2, face 2: 2")
}

test "no run of clicks, keys and reloads breaks the page" {
  set_time_limit(120s)
  tab = open_tab(each("/", "/?cup=7"))
  tab.run_random_steps(150)
}
