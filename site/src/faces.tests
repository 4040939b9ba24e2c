// How faces are drawn.
import test_tabs { BrowserTab, css, open_tab }
import ./player { carve }

with test_tabs

// The pips and the numerals within some part of the page.
fn marks(tab: BrowserTab, part: Str) -> (Int, Text) {
  (tab.count(css("{part} .face circle")), tab.texts(css("{part} .face text")).join(" "))
}

test "a 6 is pips, and an 8 and a 9 are numerals, on the bench, under the cup and on a card" {
  tab = open_tab("/?cup=5")
  carve(tab, [2, 6, 8, 4, 4, 9])
  expect marks(tab, "#face-0-2") == (6, "")
  expect marks(tab, "#face-0-3") == (0, "8") and marks(tab, "#face-1-3") == (0, "9")
  tab.click("Guess these dice")
  expect marks(tab, ".found") == (18, "8 9") and marks(tab, ".set") == (18, "8 9")
  expect tab.is_visible("The search found no twins among sets of two dice.")
}
