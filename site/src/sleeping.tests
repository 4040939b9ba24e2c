// A question is about one game, even in a tab that sleeps through another's moves.
// test/sleeping_tab.py has Chromium really put one to sleep.
import test_tabs { BrowserTab, css, open_tab }
import ./player { carve, hidden_row, lift, tally }

with test_tabs

const key = "dice-under-the-cup"
const covered = "? ? ? ? ? ? ?"

// A tab that wakes finds only the latest save. So each of these has a browser to itself, and hears
// of another's moves when it's handed that one's save.
fn hand_over(from: BrowserTab, to: BrowserTab, is_heard: Bool = true) {
  to.store(:local, key, from.stored(:local, key), is_heard: is_heard)
}

fn sleep_through(sleeper: BrowserTab, moves: fn(BrowserTab), is_heard: Bool = true) {
  other = open_tab("/?cup=1", browser: "other")
  hand_over(sleeper, other)
  moves(other)
  hand_over(other, sleeper, is_heard: is_heard)
}

fn win(tab: BrowserTab) {
  carve(tab, [3, 2, 4])
  tab.click("Guess these dice")
}

fn start_over(tab: BrowserTab) {
  tab.click("Play it again")
  tab.click("Cover the dice")
}

fn is_asking(tab: BrowserTab) -> Bool { tab.count(css("dialog")) > 0 }

test "an old question about playing again goes, and a new one is about the new game" {
  tab = open_tab("/?cup=1")
  lift(tab)
  tab.click("Play it again")
  sleep_through(tab, other => {
    start_over(other)
    win(other)
  })

  expect not is_asking(tab) and tab.texts(css(".ending .stars")) == ["★★★"]
  tab.click("Play it again")
  expect tab.is_visible("It will hide the same dice, and your stars for it will be erased.")
  tab.click("Cover the dice")
  expect hidden_row(tab) == covered
}

test "an old question about lifting goes, even if the new game has the very same moves" {
  (asks, spent) = each((true, "1 coin spent"), (false, "0 coins spent"))
  tab = open_tab("/?cup=1")
  tab.click("Lift the cup")
  sleep_through(tab, other => {
    win(other)
    start_over(other)
    if asks { other.click("Ask about 3") }
  })

  expect not is_asking(tab) and tab.count(css(".lifted")) == 0 and tally(tab).starts_with(spent)
}

test "other moves in the same game leave the question open" {
  tab = open_tab("/?cup=1")
  tab.click("Lift the cup")
  sleep_through(tab, other => other.click("Ask about 3"))
  expect is_asking(tab)
  tab.click("Show me the dice")
  expect tab.is_visible("You lifted the cup") and tally(tab).starts_with("1 coin spent")
  expect tab.count(css(".stars")) == 0
}
