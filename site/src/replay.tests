// "Play it again", and the card that was picked, are about one ending. They go when it does.
import test_tabs { BrowserTab, css, open_tab }
import ./player { carve, hidden_row }

with test_tabs

// The fourth cup hides Sicherman's four-sided dice, so these are a twin.
fn win(tab: BrowserTab) {
  carve(tab, [2, 3, 4, 2, 3, 4])
  tab.click("Guess these dice")
}

fn start_over(tab: BrowserTab) {
  tab.click("Play it again")
  tab.click("Cover the dice")
}

test "a question that was left open can't erase the game that another tab has begun since" {
  (first, second) = (open_tab("/?cup=4"), open_tab("/?cup=4"))
  win(first)
  first.click("Play it again")
  start_over(second)
  second.click("Ask about 3")
  if first.is_visible("Cover the dice") { first.click("Cover the dice") }
  expect hidden_row(second) == "? 2 ? ? ? ? ? ? ? ? ?"
}

test "a new ending lays the winning dice on the chart, whatever was picked in the last" {
  (first, second) = (open_tab("/?cup=4"), open_tab("/?cup=4"))
  win(first)
  first.click(css(".set:nth-child(4)"))
  start_over(second)
  win(first)
  expect first.texts(css(".set[aria-pressed=true] .eyebrow")) == ["Your twin · ordinary dice!"]
}
