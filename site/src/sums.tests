// The table of sums.
import test_tabs { css, open_tab }
import ./player { carve, sums, your_row }

with test_tabs

test "the table of sums has each combination, and marks those that make a total" {
  tab = open_tab("/")
  carve(tab, [2, 3, 4])
  expect sums(tab) == "2 4 5 3 5 6"
  tab.hover("Ask about 5")
  expect tab.texts(css(".sum.spotlit")) == ["5", "5"]
  expect tab.is_visible("These dice make 5 in 2 ways.")
  tab.click("Ask about 6")
  expect tab.texts(css(".sum.too-many")) == ["6"]
}

test "three dice have a table of sums for each face of the first" {
  tab = open_tab("/?cup=7")
  carve(tab, [5, 2, 2, 3])
  expect sums(tab) == "3 5 4 6 4 6 7 9 8 10 8 10"
  expect your_row(tab) == "1 2 1 2 1 2 1 2 0 0 0 0 0"
}
