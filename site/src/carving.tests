// Carving the bench, and which face the next cut goes on.
import test_tabs { open_tab }
import ./player { carve }

with test_tabs

test "carving goes on after the picked face is taken away" {
  tab = open_tab("/")
  expect tab.is_disabled("Take a face off die 1")
  tab.click("Add a die")
  tab.click("Die 3, face 2: blank")
  tab.click("Remove a die")
  carve(tab, [3])
  expect tab.is_visible("Die 1, face 2: 3")
}
