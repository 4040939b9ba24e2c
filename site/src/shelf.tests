// Choosing a cup: from the shelf, the daily one, or a random one.
import test_tabs { css, open_blank_tab, open_tab, wait }
import ./player { carve, choose, hidden_row, tally, uncover_all }
import ./rules/shelf

with test_tabs

test "each cup keeps its own game, and the shelf shows how each stands" {
  tab = open_tab("/")
  carve(tab, [3, 2, 4])
  tab.click("Guess these dice")
  tab.click("Next cup")
  expect tab.is_focused(css("h2", text: "Seeing Double")) and tab.is_disabled("Undo")
  expect tally(tab) == "0 coins spent · par is 4"
  carve(tab, [2])
  expect tab.is_visible("Die 1, face 2: 2")
  tab.back()
  expect tab.is_visible("You found the very dice!")
  tab.click("All cups")
  expect tab.texts(css(".cup-card .note"))[..3] == ["d2 + d3 ★★★", "d3 + d3 · begun", "d3 + d4"]
}

test "the whole shelf can be played through, and leads on to a random cup" {
  set_time_limit(120s)
  tab = open_tab("/")
  for puzzle in shelf.puzzles {
    for die in puzzle.cup.dice { carve(tab, die[1..].map(face => Int(face))) }
    tab.click("Guess these dice")
    tab.click("Next cup")
  }

  expect tab.address().starts_with("/?cup=master-")
}

test "a random cup is new each time, and its address gives a friend the same dice" {
  tab = open_tab("/")
  choose(tab, "Apprentice's Cup")
  (earlier, earlier_bars) = (tab.address(), uncover_all(tab))
  choose(tab, "Apprentice's Cup")
  expect tab.address() != earlier and uncover_all(tab) != earlier_bars

  friend = open_tab(tab.address(), browser: "phone")
  expect uncover_all(friend) == hidden_row(tab)
}

// A test begins on 2027-03-01, at 09:00 UTC. That day hides 1 1 7 8 and 1 1 1 2 4 8, and the next
// hides 1 2 5 6 and 1 1 2 8 8 9.
test "the daily cup changes with the day" {
  tab = open_tab("/")
  choose(tab, "The Daily Cup")
  expect tab.address() == "/?cup=2027-03-01"
  expect uncover_all(tab) == "6 2 0 2 0 0 3 6 1 1 1 0 0 1 1 0 0"
  choose(tab, "The Daily Cup")
  expect tab.address() == "/?cup=2027-03-01"
  wait(24h)
  choose(tab, "The Daily Cup")
  expect tab.address() == "/?cup=2027-03-02"
  expect uncover_all(tab) == "2 3 1 0 2 3 1 2 3 1 0 2 3 1 0 0 0"
}

test "the daily cup goes by the player's own date" {
  tab = open_blank_tab()
  tab.set_time_zone("Pacific/Honolulu")
  tab.visit("/")
  choose(tab, "The Daily Cup")
  expect tab.address() == "/?cup=2027-02-28"
}

test "a double click on the shelf doesn't ask a question of the chart behind it" {
  tab = open_tab("/")
  tab.resize(1280, 800)
  tab.click("All cups")
  card = css(".cup-card strong", text: "Snake Eyes")
  expect tab.bounding_box(card).overlaps(tab.bounding_box(css(".totals")))
  tab.double_click(card)
  expect tally(tab) == "0 coins spent · par is 6"
}
