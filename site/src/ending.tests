// The ending: its stars, its cards, and where it leaves the focus.
import test_tabs { css, open_tab }
import ./player {
  carve, hidden_row, lift, ordinary_dice, sets, speech, stars, start_over, sums, tally, unfold_sets,
  win, your_row,
}
import ./rules/shelf
import ./rules/twins
import ./save_helpers { open_ending, sleep_through }

with test_tabs

test "the right dice, in any order, lift the cup and uncover the whole chart" {
  tab = open_tab("/")
  carve(tab, [3, 4, 2])
  expect tab.count(css(".found")) == 0
  tab.click("Guess these dice")
  expect tab.is_focused(css("h2", text: "You found the very dice!"))
  expect speech(tab) == "Every bar matches, and so does every face. Well carved."
  expect hidden_row(tab) == "1 1 1 2 0 1 0" and your_row(tab) == hidden_row(tab)
  expect tab.count(css(".found")) == 5 and tab.count(css(".found circle")) == 11
  expect sets(tab) == ["Under the cup: 1 3 / 1 2 4"]
  expect tab.is_visible("The search found no twins among sets of two dice.")
  expect stars(tab) == "★★★"
}

test "going over par costs a star" {
  tab = open_tab("/")
  for total in 2..=7 { tab.click("Ask about {total}") }
  carve(tab, [3, 2, 4])
  tab.click("Guess these dice")
  expect stars(tab) == "★★☆"
  expect tab.count(css(".coin.over-par")) == 1
}

test "failed guesses count against the stars, in the ending and on the shelf" {
  tab = open_tab("/")
  for total in [7, 8] { tab.click("Ask about {total}") }

  // The first three go wrong at 3, 4 and 6.
  for faces in [[4, 3, 4], [4, 2, 4], [2, 3, 4], [3, 2, 4]] {
    if tab.is_enabled("Clear") { tab.click("Clear") }
    carve(tab, faces)
    tab.click("Guess these dice")
  }

  expect tally(tab) == "8 coins spent · par is 5"
  expect tab.name_of(css(".ending .stars")) == "1 of 3 stars"
  tab.click("All cups")
  expect tab.texts(css(".cup-card .note"))[0] == "d2 + d3 ★☆☆"
}

test "ordinary dice win against Sicherman's, and the ending shows the whole family" {
  tab = open_tab("/?cup=4")
  carve(tab, [2, 3, 4, 2, 3, 4])
  tab.click("Guess these dice")
  expect tab.is_visible("You carved a twin!") and speech(tab).starts_with("Those aren't my dice")
  expect sets(tab) == [
    "Under the cup: 1 2 2 3 / 1 3 3 5",
    "Your twin · ordinary dice!: 1 2 3 4 / 1 2 3 4",
    "Twin: 1 2 / 1 2 3 3 4 4 5 6",
    "Twin: 1 3 / 1 2 2 3 3 4 4 5",
  ]

  // It's her dice that lie under the cup, and the first has 8 pips where the player's has 10.
  expect tab.count(css(".found .tint-0 circle")) == 8
  expect tab.texts(css(".twin-count")) == [
    "The search found 2 other twins among sets of two dice, with different faces and the very same chart. Pick a set to lay it on top.",
  ]
  expect tab.texts(css(".set[aria-pressed=true] .eyebrow")) == ["Your twin · ordinary dice!"]
  tab.click(css(".set:nth-child(4)"))
  expect sums(tab) == "2 3 3 4 4 5 5 6 4 5 5 6 6 7 7 8"
  expect hidden_row(tab) == "1 2 3 4 3 2 1 0 0 0 0" and your_row(tab) == hidden_row(tab)
}

test "the ending counts its twins, and says how many dice they were sought among" {
  set_time_limit(120s)
  number = each(1..=shelf.puzzles.size)
  hiding = shelf.puzzles[number - 1].cup
  winner = each(hiding.dice, twins.find(hiding).last() else hiding.dice)
  tab = open_ending(number, winner)
  unfold_sets(tab)

  cards = sets(tab).filter(card => card.starts_with("Twin"))
  expect cards.all(card => card.split('/').list().size == hiding.dice.size)
  noun = if winner == hiding.dice { "twin" } else { "other twin" }
  among = if hiding.dice.size == 2 { "among sets of two dice" } else { "among sets of three dice" }
  rest = "with different faces and the very same chart. Pick a set to lay it on top."
  expect tab.texts(css(".twin-count"))[0] == match cards.size {
    0 => "The search found no {noun}s {among}."
    1 => "The search found 1 {noun} {among}, {rest}"
    else => "The search found {cards.size} {noun}s {among}, {rest}"
  }
}

test "a long list of twins is folded at first" {
  tab = open_tab("/?cup=9")
  carve(tab, [2, 5, 6, 3, 3, 5, 5, 7])
  tab.click("Guess these dice")
  expect tab.has_text(css(".twin-count"), "found 10 twins among sets of two dice,")
    and sets(tab).size == 6
  tab.click("Show 5 more")
  expect Set.of(sets(tab)).size == 11
}

test "Show more hands the focus to the first card that it uncovers, and picks nothing" {
  tab = open_tab("/?cup=9")
  carve(tab, [2, 5, 6, 3, 3, 5, 5, 7])
  tab.click("Guess these dice")
  tab.press_in("Show 5 more", each("enter", "space"))
  expect sets(tab).size == 11 and tab.is_focused(css(".set:nth-child(7)"))
  expect tab.texts(css(".set[aria-pressed=true] .eyebrow")) == ["Under the cup"]
  tab.press("tab")
  expect tab.is_focused(css(".set:nth-child(8)"))
}

test "a new ending lays the winning dice on the chart, whatever was picked in the last" {
  (first, second) = (open_tab("/?cup=4"), open_tab("/?cup=4"))
  win(first, ordinary_dice)
  first.click(css(".set:nth-child(4)"))
  start_over(second)
  win(first, ordinary_dice)
  expect first.texts(css(".set[aria-pressed=true] .eyebrow")) == ["Your twin · ordinary dice!"]
}

test "the twin that was picked in one ending isn't carried to the next" {
  tab = open_tab("/?cup=4")
  carve(tab, [2, 3, 4, 2, 3, 4])
  tab.click("Guess these dice")
  tab.click(css(".set:nth-child(4)"))
  tab.click("Next cup")
  carve(tab, [2, 6, 8, 4, 4, 9])
  tab.click("Guess these dice")
  expect tab.texts(css(".set[aria-pressed=true] .eyebrow")) == ["Under the cup"]
}

test "a tab that slept keeps no picked card or unfolded list from an earlier ending" {
  tab = open_tab("/?cup=9")
  lift(tab)
  tab.click("Show 5 more")
  tab.click(css("#set-2"))
  sleep_through(tab, other => {
    start_over(other)
    lift(other)
  })

  expect tab.is_visible("Show 5 more") and tab.count(css("#set-0[aria-pressed=true]")) == 1
}
