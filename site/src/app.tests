// The page as a whole. Each of its subjects has a file of tests beside this one.
import test_tabs { css, open_tab }
import ./player { carve }

with test_tabs

test "the largest cup and its ending fit a phone" {
  tab = open_tab("/?cup=12")
  tab.resize(360, 740)
  carve(tab, [2, 4, 5, 3, 6, 8, 2, 2, 5, 6, 6])
  expect not tab.overflows_horizontally(css("html"))
  tab.click("Guess these dice")
  tab.click("Show 69 more")
  expect not tab.overflows_horizontally(css("html"))
}

test "no run of clicks, keys and reloads breaks the page" {
  set_time_limit(120s)
  tab = open_tab(each("/", "/?cup=7"))
  tab.run_random_steps(150)
}
