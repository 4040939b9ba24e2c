// "Play it again", and how long its question lasts. questions.tests has what it shares with
// lifting.
import test_tabs { css, open_tab }
import ./player {
  bench, carve, choose, first_dice, hidden_row, is_asking, lift, ordinary_dice, stars, start_over,
  tally, win, your_row,
}
import ./save_helpers { hand_over, sleep_through }

with test_tabs

test "playing again asks first, and then covers everything" {
  tab = open_tab("/")
  carve(tab, [3, 2, 4])
  tab.click("Guess these dice")
  tab.click("Play it again")
  tab.click("Cancel")
  expect hidden_row(tab) == "1 1 1 2 0 1 0"
  start_over(tab)
  expect hidden_row(tab) == "? ? ? ? ? ? ?" and your_row(tab) == "1 0 0 0 0 0 0"
  expect tab.is_disabled("Undo")
}

test "playing again forgets the hints and the lifting" {
  tab = open_tab("/?cup=master-5")
  fresh = (hidden_row(tab), bench(tab))
  tab.click("Ask for a hint")
  lift(tab)
  tab.click("Play it again")
  expect tab.is_visible("It will hide the same dice, and this game will be erased.")
  tab.click("Cover the dice")
  expect (hidden_row(tab), bench(tab)) == fresh and tally(tab).starts_with("0 coins spent")
  expect tab.count(css(".marked")) == 0 and tab.is_disabled("Undo")
  tab.click("Ask for a hint")
  expect tally(tab).starts_with("2 coins spent")
}

test "going back while it asks about playing again erases nothing" {
  tab = open_tab("/?cup=2")
  tab.click("Ask about 6")
  choose(tab, "First Shavings")
  carve(tab, [3, 2, 4])
  tab.click("Guess these dice")
  tab.click("Play it again")
  tab.back()
  expect not tab.is_visible("Cover the dice") and tally(tab) == "1 coin spent · par is 4"
}

test "a question that was left open can't erase the game that another tab has begun since" {
  (first, second) = (open_tab("/?cup=4"), open_tab("/?cup=4"))
  win(first, ordinary_dice)
  first.click("Play it again")
  start_over(second)
  second.click("Ask about 3")
  if first.is_visible("Cover the dice") { first.click("Cover the dice") }
  expect hidden_row(second) == "? 2 ? ? ? ? ? ? ? ? ?"
}

test "an old question about playing again goes, and a new one is about the new game" {
  tab = open_tab("/?cup=1")
  lift(tab)
  tab.click("Play it again")
  sleep_through(tab, other => {
    start_over(other)
    win(other, first_dice)
  })

  expect not is_asking(tab) and stars(tab) == "★★★"
  tab.click("Play it again")
  expect tab.is_visible("It will hide the same dice, and your stars for it will be erased.")
  tab.click("Cover the dice")
  expect hidden_row(tab) == "? ? ? ? ? ? ?"
}

test "a question also goes with a game that was cleared from the browser" {
  (tab, other) = (open_tab("/?cup=1"), open_tab("/?cup=1", browser: "other"))
  lift(tab)
  tab.click("Play it again")
  win(other, first_dice)
  hand_over(other, tab)
  expect not is_asking(tab) and stars(tab) == "★★★"
}

type Step = win_here | win_elsewhere | offer | accept | pick | start_over_elsewhere | ask_elsewhere
type Steps = List<Step> where it.size <= 6

test "the question and the picked card last just as long as their ending" (steps: Steps) {
  set_time_limit(120s)
  (here, elsewhere) = (open_tab("/?cup=4"), open_tab("/?cup=4"))
  win(here, ordinary_dice)
  var is_won = true, is_asking = false, has_picked = false, has_asked = false
  for step in steps {
    match step {
      :win_here | :win_elsewhere => if not is_won {
        win(if step == :win_here { here } else { elsewhere }, ordinary_dice)
        is_won = true
      }
      :offer => if is_won and not is_asking {
        here.click("Play it again")
        is_asking = true
      }
      :pick => if is_won and not is_asking {
        here.click(css(".set:nth-child(4)"))
        has_picked = true
      }
      :accept => if is_asking {
        here.click("Cover the dice")
        (is_won, is_asking, has_picked, has_asked) = (false, false, false, false)
      }
      :start_over_elsewhere => if is_won {
        start_over(elsewhere)
        (is_won, is_asking, has_picked, has_asked) = (false, false, false, false)
      }
      :ask_elsewhere => {
        elsewhere.click(css("#total-3"))
        has_asked = true
      }
    }

    expect here.is_visible("Cover the dice") == is_asking
    expect here.count(css(".set:nth-child(4)[aria-pressed=true]")) == Int(has_picked)
    expect elsewhere.count(css(".block")) == if is_won { 16 } else if has_asked { 2 } else { 0 }
  }
}
