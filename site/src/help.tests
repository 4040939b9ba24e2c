// "How to play".
import test_tabs { css, open_tab }

with test_tabs

test "the help's example shows as many ways as it says" {
  tab = open_tab("/")
  tab.click("How to play")
  expect tab.is_visible("make 7 in three ways:")
  expect tab.count(css(".way")) == 3 and tab.count(css(".way circle")) == 21
  tab.press("escape")
  expect tab.count(css(".way")) == 0
}

test "the help explains hints and lifting the cup" {
  tab = open_tab("/")
  tab.click("How to play")
  expect tab.texts(css(".stuck h3")) == ["Stuck? Ask for a hint", "Or lift the cup"]
  expect tab.has_text(css(".stuck"), "costs 2 coins, and a game with one earns two stars at most")
  expect tab.has_text(css(".stuck"), "ends the game with no stars")
}
