// A question is about one game, even in a tab that sleeps through another's moves.
// test/sleeping_tab.py has Chromium really put one to sleep.
import test_tabs { BrowserTab, css, open_tab }
import ./player {
  carve, first_dice, hidden_row, is_asking, is_over, lift, stars, start_over, tally, win,
}
import ./save_helpers { damage_another_cup, hand_over, sleep_through }

with test_tabs

const covered = "? ? ? ? ? ? ?"

test "an old question about playing again goes, and a new one is about the new game" {
  tab = open_tab("/?cup=1")
  lift(tab)
  tab.click("Play it again")
  sleep_through(tab, other => {
    start_over(other)
    win(other, first_dice)
  })

  expect not is_asking(tab) and stars(tab) == "★★★"
  tab.click("Play it again")
  expect tab.is_visible("It will hide the same dice, and your stars for it will be erased.")
  tab.click("Cover the dice")
  expect hidden_row(tab) == covered
}

test "an old question about lifting goes, even if the new game has the very same moves" {
  (asks, spent) = each((true, "1 coin spent"), (false, "0 coins spent"))
  tab = open_tab("/?cup=1")
  tab.click("Lift the cup")
  sleep_through(tab, other => {
    win(other, first_dice)
    start_over(other)
    if asks { other.click("Ask about 3") }
  })

  expect not is_asking(tab) and tab.count(css(".lifted")) == 0 and tally(tab).starts_with(spent)
}

test "other moves in the same game leave the question open" {
  tab = open_tab("/?cup=1")
  tab.click("Lift the cup")
  sleep_through(tab, other => other.click("Ask about 3"))
  expect is_asking(tab)
  tab.click("Show me the dice")
  expect tab.is_visible("You lifted the cup") and tally(tab).starts_with("1 coin spent")
  expect tab.count(css(".stars")) == 0
}

type Move = ask | carve | win | lift | start_over | damage_another_cup

// To start over, it ends the game first if need be, so that a few moves often span several games.
fn make(tab: BrowserTab, move: Move) {
  match move {
    :ask => tab.click(css("#total-3"))
    :carve => if not is_over(tab) { tab.click("Carve 2") }
    :win => if not is_over(tab) { win(tab, first_dice) }
    :lift => if not is_over(tab) { lift(tab) }
    :start_over => {
      if not is_over(tab) { lift(tab) }
      start_over(tab)
    }
    :damage_another_cup => damage_another_cup(tab)
  }
}

type Moves = List<Move> where it.size <= 4

// Three tabs have the same question open. One hears each move, one hears only how things ended up,
// and one has heard nothing by the time that it's answered.
fn leave_open(earlier: [Move], meanwhile: [Move]) {
  [other, awake, asleep, unaware] = ["other", "awake", "asleep", "unaware"].map(
    name => open_tab("/?cup=1", browser: name)
  ) else panic("there are four tabs")
  for move in earlier { make(other, move) }
  (button, yes) = if is_over(other) {
    ("Play it again", "Cover the dice")
  } else {
    ("Lift the cup", "Show me the dice")
  }

  for tab in [awake, asleep, unaware] {
    hand_over(other, tab)
    tab.click(button)
  }

  for move in meanwhile {
    make(other, move)
    hand_over(other, awake)
  }

  hand_over(other, asleep)
  hand_over(other, unaware, is_heard: false)
  is_moot = meanwhile.has(:start_over) or not other.is_visible(button)
  expect is_asking(awake) == not is_moot and asleep.screen() == awake.screen()

  // A yes does just what it would in the tab that made the moves, or else nothing.
  if not is_moot {
    other.click(button)
    for tab in [other, awake, asleep] { tab.click(yes) }
  }

  unaware.click(yes)
  other.reload()
  for tab in [awake, asleep, unaware] {
    expect not is_asking(tab)
    tab.reload()
    expect tab.screen() == other.screen()
  }
}

test "a yes is only ever about its own game, whatever its tab has heard" (
  earlier: Moves,
  meanwhile: Moves,
) {
  set_time_limit(120s)
  leave_open(earlier, meanwhile)
}

test "a game is told from the next, even with the same moves or in a damaged save" {
  set_time_limit(120s)
  (earlier, meanwhile): (List<Move>, List<Move>) = each(
    ([:ask, :win], [:start_over, :ask, :win]),
    ([], [:start_over]),
    ([], [:win]),
    ([], [:start_over, :damage_another_cup]),
    ([:start_over], [:damage_another_cup, :ask]),
  )

  leave_open(earlier, meanwhile)
}

test "a question also goes with a game that was cleared from the browser" {
  (tab, other) = (open_tab("/?cup=1"), open_tab("/?cup=1", browser: "other"))
  lift(tab)
  tab.click("Play it again")
  win(other, first_dice)
  hand_over(other, tab)
  expect not is_asking(tab) and stars(tab) == "★★★"
}

test "a tab that slept keeps no Undo from an earlier game" {
  tab = open_tab("/?cup=1")
  carve(tab, [2])
  sleep_through(tab, other => {
    make(other, :start_over)
    carve(other, [2])
  })

  expect tab.is_disabled("Undo")
}

test "a tab that slept keeps no picked card or unfolded list from an earlier ending" {
  tab = open_tab("/?cup=9")
  lift(tab)
  tab.click("Show 5 more")
  tab.click(css("#set-2"))
  sleep_through(tab, other => {
    start_over(other)
    lift(other)
  })

  expect tab.is_visible("Show 5 more") and tab.count(css("#set-0[aria-pressed=true]")) == 1
}
