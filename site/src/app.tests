// The page as a whole. Each of its subjects has a file of tests beside this one.
import test_tabs { css, open_tab }
import ./player { bench, carve, speech, stars, tally }

with test_tabs

test "README.md's first game runs as it's shown" {
  tab = open_tab("/")
  expect tab.is_visible("Two dice, with 2 and 3 faces") and bench(tab) == "1 _ / 1 _ _"
  tab.click("Ask about 3")
  expect speech(tab) == "My dice make 3 in exactly 1 way."
  carve(tab, [2, 3, 4])
  expect bench(tab) == "1 2 / 1 3 4"
  tab.click("Guess these dice")
  expect speech(tab)
    == "No. Our charts first disagree at 6, where my dice have 0 ways and your guess had 1."
  tab.click("Clear")
  carve(tab, [3, 2, 4])
  expect bench(tab) == "1 3 / 1 2 4"
  tab.click("Guess these dice")
  expect tab.is_visible("You found the very dice!") and stars(tab) == "★★★"
  expect tally(tab) == "3 coins spent · par is 5"
}

test "the largest cup and its ending fit a phone" {
  tab = open_tab("/?cup=12")
  tab.resize(360, 740)
  carve(tab, [2, 4, 5, 3, 6, 8, 2, 2, 5, 6, 6])
  expect not tab.overflows_horizontally(css("html"))
  tab.click("Guess these dice")
  tab.click("Show 69 more")
  expect not tab.overflows_horizontally(css("html"))
}

test "no run of clicks, keys and reloads breaks the page" {
  set_time_limit(120s)
  tab = open_tab(each("/", "/?cup=7"))
  tab.run_random_steps(150)
}
