// Which guesses win, and what a wrong one reveals and costs.
import test_tabs { css, open_tab, wait }
import ./player { carve, hidden_row, sets, speech, tally }

with test_tabs

test "a wrong guess reveals the lowest disagreement, and is paid for once" {
  tab = open_tab("/")
  tab.double_click("Ask about 7")
  expect tally(tab) == "1 coin spent · par is 5"
  carve(tab, [2, 3, 4])
  tab.double_click("Guess these dice")
  expect speech(tab)
    == "No. Our charts first disagree at 6, where my dice have 0 ways and your guess had 1."
  expect tab.texts(css(".missed .total")) == ["6"]
  expect hidden_row(tab) == "1 1 1 2 0 1 ?"
  expect tally(tab) == "3 coins spent · par is 5"
  expect tab.count(css(".coin")) == 5 and tab.count(css(".coin.spent")) == 3

  // Her answer is about the guess, and not about what has been carved since.
  carve(tab, [1])
  expect speech(tab).ends_with("your guess had 1.")
}

test "a miss gives the dice maker's count and then the player's" {
  tab = open_tab("/?cup=2")
  carve(tab, [2, 3, 4, 4])
  tab.click("Guess these dice")
  expect speech(tab)
    == "No. Our charts first disagree at 3, where my dice have 2 ways and your guess had 1."
}

test "a guess can first go wrong beyond the end of the chart" {
  tab = open_tab("/")
  carve(tab, [3, 2, 4])
  tab.click("Add a face to die 1")
  tab.press_in("Die 1, face 3: blank", "9")
  tab.click("Guess these dice")
  expect speech(tab)
    == "No. Our charts first disagree at 10, where my dice have 0 ways and your guess had 1."
}

test "two dice can first go wrong below the chart of three, which uncovers nothing and is free" {
  tab = open_tab("/?cup=7")
  tab.click("Remove a die")
  carve(tab, [1, 2, 2])
  expect tab.texts(css(".advice"))
    == ["Your dice have 6 combinations, and the hidden dice have 18. Add or take off faces."]
  tab.click("Guess these dice")
  expect speech(tab)
    == "No. Our charts first disagree at 2, where my dice have 0 ways and your guess had 2."
  expect hidden_row(tab) == "? ? ? ? ? ? ? ? ? ? ? ? ?" and tally(tab).starts_with("0 coins spent")
}

test "on a phone, a miss brings its bar into sight" {
  tab = open_tab("/?cup=11")
  tab.resize(360, 500)
  carve(tab, [2, 2, 7, 8, 8, 4, 5, 8, 9, 12])
  tab.click("Raise this face by 1")
  tab.click("Guess these dice")
  wait(1s)
  bar = tab.bounding_box(css("#total-13.missed"))
  expect bar.x + bar.width <= 360.0 and bar.y >= 0.0
  expect tab.bounding_box(css(".speech")).y >= 0.0
}

test "dice of another shape win too" {
  tab = open_tab("/?cup=4")
  for _ in 0..2 { tab.click("Take a face off die 1") }
  for _ in 0..4 { tab.click("Add a face to die 2") }
  carve(tab, [3, 2, 2, 3, 3, 4, 4, 5])
  tab.click("Guess these dice")
  expect sets(tab)[1] == "Your twin: 1 3 / 1 2 2 3 3 4 4 5"
}

test "two dice can win against three, with no 1 and a face above the clue's limit" {
  tab = open_tab("/?cup=7")
  tab.click("Remove a die")
  for _ in 0..4 { tab.click("Add a face to die 1") }
  tab.click("Die 1, face 1: 1")
  for face in [2, 4, 6, 5, 7, 9, 2, 2] { tab.press("{face}") }
  tab.click("Guess these dice")
  expect sets(tab) == ["Under the cup: 1 4 / 1 2 2 / 1 3 5", "Your twin: 1 2 2 / 2 4 5 6 7 9"]
  expect tab.is_visible("The search found no other twins among sets of three dice.")
}
