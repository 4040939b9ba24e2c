// "Play it again", and the card that was picked, are about one ending. They go when it does.
import test_tabs { css, open_tab }
import ./player { hidden_row, ordinary_dice, start_over, win }

with test_tabs

test "a question that was left open can't erase the game that another tab has begun since" {
  (first, second) = (open_tab("/?cup=4"), open_tab("/?cup=4"))
  win(first, ordinary_dice)
  first.click("Play it again")
  start_over(second)
  second.click("Ask about 3")
  if first.is_visible("Cover the dice") { first.click("Cover the dice") }
  expect hidden_row(second) == "? 2 ? ? ? ? ? ? ? ? ?"
}

test "a new ending lays the winning dice on the chart, whatever was picked in the last" {
  (first, second) = (open_tab("/?cup=4"), open_tab("/?cup=4"))
  win(first, ordinary_dice)
  first.click(css(".set:nth-child(4)"))
  start_over(second)
  win(first, ordinary_dice)
  expect first.texts(css(".set[aria-pressed=true] .eyebrow")) == ["Your twin · ordinary dice!"]
}

type Step = win_here | win_elsewhere | offer | accept | pick | start_over_elsewhere | ask_elsewhere
type Steps = List<Step> where it.size <= 6

test "the question and the picked card last just as long as their ending" (steps: Steps) {
  set_time_limit(120s)
  (here, elsewhere) = (open_tab("/?cup=4"), open_tab("/?cup=4"))
  win(here, ordinary_dice)
  var is_won = true, is_asking = false, has_picked = false, has_asked = false
  for step in steps {
    match step {
      :win_here | :win_elsewhere => if not is_won {
        win(if step == :win_here { here } else { elsewhere }, ordinary_dice)
        is_won = true
      }
      :offer => if is_won and not is_asking {
        here.click("Play it again")
        is_asking = true
      }
      :pick => if is_won and not is_asking {
        here.click(css(".set:nth-child(4)"))
        has_picked = true
      }
      :accept => if is_asking {
        here.click("Cover the dice")
        (is_won, is_asking, has_picked, has_asked) = (false, false, false, false)
      }
      :start_over_elsewhere => if is_won {
        start_over(elsewhere)
        (is_won, is_asking, has_picked, has_asked) = (false, false, false, false)
      }
      :ask_elsewhere => {
        elsewhere.click(css("#total-3"))
        has_asked = true
      }
    }

    expect here.is_visible("Cover the dice") == is_asking
    expect here.count(css(".set:nth-child(4)[aria-pressed=true]")) == Int(has_picked)
    expect elsewhere.count(css(".block")) == if is_won { 16 } else if has_asked { 2 } else { 0 }
  }
}
