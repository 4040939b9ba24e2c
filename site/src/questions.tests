// Each of the two questions is about one game, even in a tab that sleeps through another's moves.
// test/sleeping_tab.py has Chromium really put one to sleep.
import test_tabs { BrowserTab, css, open_tab }
import ./player { first_dice, hidden_row, is_asking, is_over, lift, start_over, tally, win }
import ./save_helpers { damage_another_cup, game_of, hand_over, store_game }

with test_tabs

type Move = ask | carve | win | lift | start_over | damage_another_cup

// To start over, it ends the game first if need be, so that a few moves often span several games.
fn make(tab: BrowserTab, move: Move) {
  match move {
    :ask => tab.click(css("#total-3"))
    :carve => if not is_over(tab) { tab.click("Carve 2") }
    :win => if not is_over(tab) { win(tab, first_dice) }
    :lift => if not is_over(tab) { lift(tab) }
    :start_over => {
      if not is_over(tab) { lift(tab) }
      start_over(tab)
    }
    :damage_another_cup => damage_another_cup(tab)
  }
}

type Moves = List<Move> where it.size <= 4

// Three tabs have the same question open. One hears each move, one hears only how things ended up,
// and one has heard nothing by the time that it's answered.
fn leave_open(earlier: [Move], meanwhile: [Move]) {
  [other, awake, asleep, unaware] = ["other", "awake", "asleep", "unaware"].map(
    name => open_tab("/?cup=1", browser: name)
  ) else panic("there are four tabs")
  for move in earlier { make(other, move) }
  (button, yes) = if is_over(other) {
    ("Play it again", "Cover the dice")
  } else {
    ("Lift the cup", "Show me the dice")
  }

  for tab in [awake, asleep, unaware] {
    hand_over(other, tab)
    tab.click(button)
  }

  for move in meanwhile {
    make(other, move)
    hand_over(other, awake)
  }

  hand_over(other, asleep)
  hand_over(other, unaware, is_heard: false)
  is_moot = meanwhile.has(:start_over) or not other.is_visible(button)
  expect is_asking(awake) == not is_moot and asleep.screen() == awake.screen()

  // A yes does just what it would in the tab that made the moves, or else nothing.
  if not is_moot {
    other.click(button)
    for tab in [other, awake, asleep] { tab.click(yes) }
  }

  unaware.click(yes)
  other.reload()
  for tab in [awake, asleep, unaware] {
    expect not is_asking(tab)
    tab.reload()
    expect tab.screen() == other.screen()
  }
}

test "a yes is only ever about its own game, whatever its tab has heard" (
  earlier: Moves,
  meanwhile: Moves,
) {
  set_time_limit(120s)
  leave_open(earlier, meanwhile)
}

test "a game is told from the next, even with the same moves or in a damaged save" {
  set_time_limit(120s)
  (earlier, meanwhile): (List<Move>, List<Move>) = each(
    ([:ask, :win], [:start_over, :ask, :win]),
    ([], [:start_over]),
    ([], [:win]),
    ([], [:start_over, :damage_another_cup]),
    ([:start_over], [:damage_another_cup, :ask]),
  )

  leave_open(earlier, meanwhile)
}

test "a yes works on a game from an old save, and when nothing can be saved" {
  tab = open_tab("/?cup=1")
  store_game(tab, 1, game_of(moves: [`{"ask":5}`]))
  tab.set_storage_full(each(false, true))
  tab.click("Ask about 3")
  for spent in ["2 coins", "0 coins"] {
    lift(tab)
    expect tab.is_visible("You lifted the cup") and tally(tab) == "{spent} spent · par is 5"
    start_over(tab)
    expect hidden_row(tab) == "? ? ? ? ? ? ?"
  }
}
