import test_tabs { css, open_tab }
import ./player { carve, hidden_row, speech, tally, your_row }

with test_tabs

test "a game is resumed on the next visit, and so is its ending" {
  tab = open_tab("/?cup=2")
  tab.click("Ask about 6")
  carve(tab, [2, 2])
  tab.visit("/")
  tab.reload()
  expect hidden_row(tab) == "? ? ? ? 4 ? ? ? ?"
  expect your_row(tab) == "1 2 0 0 0 0 0 0 0"
  carve(tab, [4, 4])
  tab.click("Guess these dice")
  tab.reload()
  expect tab.is_visible("You found the very dice!") and tally(tab) == "1 coin spent · par is 4"
}

test "two tabs share a game, and one's Undo can't wipe out the other's carving" {
  first = open_tab("/")
  second = open_tab("/")
  carve(first, [3])
  first.click("Ask about 3")
  second.click("Ask about 5")
  carve(second, [2])
  expect hidden_row(first) == "? 1 ? 2 ? ? ?" and your_row(first) == "1 1 1 1 0 0 0"
  expect first.is_disabled("Undo") and second.is_enabled("Undo")

  second.visit("/?cup=2")
  second.click("Ask about 3")
  expect first.is_visible("First Shavings")
}

test "a bad address or a damaged save gives the first cup" {
  tab = open_tab("/?cup=99")
  tab.store(:local, "dice-under-the-cup", each("nonsense", `{"cups":{"1":{"bench":{"dice":[]}}}}`))
  tab.reload()
  expect your_row(tab) == "1 0 0 0 0 0 0"
}

test "the game can be played when nothing can be saved" {
  tab = open_tab("/")
  tab.set_storage_full(true)
  tab.click("Ask about 5")
  carve(tab, [3, 2, 4])
  tab.click("Guess these dice")
  expect tab.is_visible("You found the very dice!") and tally(tab) == "1 coin spent · par is 5"
}
