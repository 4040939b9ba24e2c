import test_tabs { css, open_tab }
import ./player { hidden_row, speech }

with test_tabs

// The first cup hides 1 3 and 1 2 4, whose bars from 2 to 8 are 1 1 1 2 0 1 0.
test "at first the clues show, and every bar is covered" {
  tab = open_tab("/")
  expect tab.texts(css(".clues li"))
    == ["Two dice, with 2 and 3 faces", "Every die has a 1", "No face is above 4"]
  expect tab.texts(css(".total")).join(" ") == "2 3 4 5 6 7 8"
  expect hidden_row(tab) == "? ? ? ? ? ? ?"
  expect tab.count(css(".block")) == 0
}

test "naming a total uncovers its bar, with a block for each way" {
  tab = open_tab("/")
  tab.click("Ask about 5")
  expect speech(tab) == "My dice make 5 in exactly 2 ways."
  tab.click("Ask about 6")
  expect speech(tab) == "There's no way at all for my dice to make 6."
  expect hidden_row(tab) == "? ? ? 2 0 ? ?"
  expect tab.count(css(".block")) == 2 and tab.count(css("#total-5 .block")) == 2
  expect tab.attribute(css("#total-5 .block:nth-child(2)"), "y") == "50%"
}

test "the arrow keys move along the chart without asking" {
  tab = open_tab("/")
  tab.focus("Ask about 2")
  for key in ["left", "right", "right", "enter"] { tab.press(key) }
  expect hidden_row(tab) == "? ? 1 ? ? ? ?"
}
