// What an ending says, and where it leaves the focus.
import test_tabs { css, open_tab }
import ./player { carve, sets, unfold_sets }
import ./rules/shelf
import ./rules/twins
import ./save_helpers { open_ending }

with test_tabs

test "the ending counts its twins, and says how many dice they were sought among" {
  set_time_limit(120s)
  number = each(1..=shelf.puzzles.size)
  hiding = shelf.puzzles[number - 1].cup
  winner = each(hiding.dice, twins.find(hiding).last() else hiding.dice)
  tab = open_ending(number, winner)
  unfold_sets(tab)

  cards = sets(tab).filter(card => card.starts_with("Twin"))
  expect cards.all(card => card.split('/').list().size == hiding.dice.size)
  noun = if winner == hiding.dice { "twin" } else { "other twin" }
  among = if hiding.dice.size == 2 { "among sets of two dice" } else { "among sets of three dice" }
  rest = "with different faces and the very same chart. Pick a set to lay it on top."
  expect tab.texts(css(".twin-count"))[0] == match cards.size {
    0 => "The search found no {noun}s {among}."
    1 => "The search found 1 {noun} {among}, {rest}"
    else => "The search found {cards.size} {noun}s {among}, {rest}"
  }
}

test "Show more hands the focus to the first card that it uncovers, and picks nothing" {
  tab = open_tab("/?cup=9")
  carve(tab, [2, 5, 6, 3, 3, 5, 5, 7])
  tab.click("Guess these dice")
  tab.press_in("Show 5 more", each("enter", "space"))
  expect sets(tab).size == 11 and tab.is_focused(css(".set:nth-child(7)"))
  expect tab.texts(css(".set[aria-pressed=true] .eyebrow")) == ["Under the cup"]
  tab.press("tab")
  expect tab.is_focused(css(".set:nth-child(8)"))
}
