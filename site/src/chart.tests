// The chart: asking about a total, and the player's bars on top of the hidden ones.
import test_tabs { BrowserTab, css, open_tab }
import ./player { carve, hidden_row, speech, your_row }

with test_tabs

// The first cup hides 1 3 and 1 2 4, whose bars from 2 to 8 are 1 1 1 2 0 1 0.
test "at first the clues show, and every bar is covered" {
  tab = open_tab("/")
  expect tab.texts(css(".clues li"))
    == ["Two dice, with 2 and 3 faces", "Every die has a 1", "No face is above 4"]
  expect tab.texts(css(".total")).join(" ") == "2 3 4 5 6 7 8"
  expect hidden_row(tab) == "? ? ? ? ? ? ?"
  expect tab.count(css(".block")) == 0
}

test "naming a total uncovers its bar, with a block for each way" {
  tab = open_tab("/")
  tab.click("Ask about 5")
  expect speech(tab) == "My dice make 5 in exactly 2 ways."
  tab.click("Ask about 6")
  expect speech(tab) == "There's no way at all for my dice to make 6."
  expect hidden_row(tab) == "? ? ? 2 0 ? ?"
  expect tab.count(css(".block")) == 2 and tab.count(css("#total-5 .block")) == 2
  expect tab.attribute(css("#total-5 .block:nth-child(2)"), "y") == "50%"
}

test "a screen reader is told both counts" {
  tab = open_tab("/")
  carve(tab, [4, 2])
  tab.click("Ask about 5")
  expect tab.name_of(css("#total-5")) == "Total 5: the hidden dice have 2 ways"
  expect tab.attribute(css("#total-5"), "aria-description") == "The dice on top have 1 way"
}

test "the player's chart grows with each cut, on top of the hidden one" {
  tab = open_tab("/")
  expect your_row(tab) == "1 0 0 0 0 0 0"
  carve(tab, [2, 2])
  expect your_row(tab) == "1 2 1 0 0 0 0"
  expect tab.attribute(css("#total-3 .outline"), "height") == "50%"
  expect tab.attribute(css("#total-4 .outline"), "y") == "75%"
  expect tab.count(css("#face-0-1 circle")) == 2

  for total in [3, 4, 5] { tab.click("Ask about {total}") }
  expect ["over", "agrees", "short"].map(fit => tab.texts(css(".{fit} .total")).join(" "))
    == ["3", "4", "5"]
}

test "both charts shrink for a tall bar, but only once it's uncovered" {
  tab = open_tab("/?cup=8")
  expect tab.attribute(css("#total-2 .outline"), "height") == "25%"
  tab.click("Ask about 7")
  expect tab.attribute(css("#total-2 .outline"), "height") == "12.5%"
  expect tab.attribute(css("#total-7 .block:nth-child(6)"), "y") == "25%"
}

// These hide 1 1 3 6 / 1 3 6 7 and 1 2 6 7 / 1 1 2 3. They have the same par, and the same bars at
// 2 and at 14, but not at 3.
test "two cups look alike for as long as their answers are alike" {
  tabs = [open_tab("/?cup=apprentice-0"), open_tab("/?cup=apprentice-7", browser: "phone")]
  expect looks(tabs[0]) == looks(tabs[1])
  for tab in tabs {
    tab.click("Ask about 14")
    carve(tab, [2, 2, 2, 2, 3, 7])
    tab.click("Guess these dice")
    tab.hover("Ask about 3")
  }

  expect looks(tabs[0]) == looks(tabs[1])
  for tab in tabs { tab.click("Ask about 3") }
  expect looks(tabs[0]) != looks(tabs[1])
}

// All that shows apart from the cup's number, and the shapes and colors that hold no text.
fn looks(tab: BrowserTab) -> (Text, List<Int>, Text?) {
  (
    tab.screen().replace(tab.address(), "").replace(tab.texts(css("hgroup .eyebrow"))[0], ""),
    [".block", ".found", ".over", ".short", ".agrees", ".too-many"].map(it => tab.count(css(it))),
    tab.attribute(css("#total-2 .outline"), "height"),
  )
}

test "a chart that's too wide for a phone says how far it runs" {
  (cup, width, lines): (Int, Int, List<Text>) =
    each((5, 390, ["The chart runs to 18 →"]), (4, 390, []), (5, 1280, []))
  tab = open_tab("/?cup={cup}")
  tab.resize(width, 800)
  expect tab.texts(css(".runs-on")) == lines
}
