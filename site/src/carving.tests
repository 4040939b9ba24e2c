// Carving the bench, and which face the next cut goes on.
import test_tabs { open_tab }
import ./player { bench }

with test_tabs

test "carving goes on after the picked face is taken away" {
  tab = open_tab("/")
  expect tab.is_disabled("Take a face off die 1")
  tab.click("Add a die")
  tab.click("Die 3, face 2: blank")
  tab.click("Remove a die")
  player.carve(tab, [3])
  expect tab.is_visible("Die 1, face 2: 3")
}

test "−1 leaves a blank face alone, +1 stays on its face, and a new shape drops the pick" {
  tab = open_tab("/?cup=1")
  tab.click("Lower this face by 1")
  expect bench(tab) == "1 _ / 1 _ _" and tab.is_disabled("Undo")
  for _ in 0..2 { tab.click("Raise this face by 1") }
  expect bench(tab) == "1 2 / 1 _ _"
  tab.click("Die 2, face 3: blank")
  tab.click("Add a face to die 1")
  player.carve(tab, [4])
  expect bench(tab) == "1 2 4 / 1 _ _"
}
