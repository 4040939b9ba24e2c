// Undo takes back this tab's edits, until another tab changes the same bench.
import test_tabs { open_tab }
import ./player { carve, your_row }

with test_tabs

test "Clear can still be undone after a question in another tab" {
  (first, second) = (open_tab("/?cup=1"), open_tab(each("/?cup=1", "/?cup=2")))
  carve(first, [3, 2, 4])
  first.click("Clear")
  second.click("Ask about 3")
  expect first.is_enabled("Undo")
  first.click("Undo")
  expect your_row(first) == "1 1 1 2 0 1 0"
}
