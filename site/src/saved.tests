// What the browser keeps between visits, and what happens when that's damaged or full.
import test_tabs { css, open_blank_tab, open_tab }
import ./player { bench, carve, hidden_row, marked_faces, speech, tally, your_row }
import ./save_helpers { game_of, guess_of, save_key, save_of, store_game, store_save, stored_save }

with test_tabs

test "a game is resumed on the next visit, and so is its ending" {
  tab = open_tab("/?cup=2")
  tab.click("Ask about 6")
  carve(tab, [2, 2])
  tab.visit("/")
  tab.reload()
  expect hidden_row(tab) == "? ? ? ? 4 ? ? ? ?"
  expect your_row(tab) == "1 2 0 0 0 0 0 0 0"
  carve(tab, [4, 4])
  tab.click("Guess these dice")
  tab.reload()
  expect tab.is_visible("You found the very dice!") and tally(tab) == "1 coin spent · par is 4"
}

test "a save has the form that it always has, and opens as it was left" {
  save = `{"cups":{"1":{"moves":[{"ask":5},{"hint":{"dice":[[1,null],[1,null,null]]}}],"bench":{"dice":[[1,null],[1,2,null]]},"marked":[{"die":1,"side":1}],"restarts":1}},"last_played":"1"}`
  tab = open_tab("/?cup=1")
  player.lift(tab)
  player.start_over(tab)
  tab.click("Ask about 5")
  tab.click("Ask for a hint")
  expect stored_save(tab) == save

  later = open_blank_tab(browser: "other")
  store_save(later, save)
  later.visit("/")
  expect bench(later) == "1 _ / 1 2 _" and marked_faces(later) == "2.2"
  expect tally(later) == "3 coins spent · par is 5" and speech(later) == "I've carved 2 on die 2."
}

test "a save that isn't JSON is set aside, and play goes on" {
  tab = open_blank_tab()
  store_save(tab, "nonsense")
  tab.visit("/")
  tab.click("Ask about 5")
  tab.reload()
  expect tab.address() == "/?cup=1" and tally(tab) == "1 coin spent · par is 5"
  expect tab.stored(:local, "{save_key}.unread") == "nonsense"
}

test "with nothing played, a bad address gives the first cup, and a damaged save a fresh bench" {
  tab = open_tab("/?cup=99")
  store_save(tab, each("nonsense", `{"cups":{"1":{"bench":{"dice":[]}}}}`))
  tab.reload()
  expect your_row(tab) == "1 0 0 0 0 0 0"
}

// The one die has the first cup's chart, and the seventy have more combinations than fit in an Int.
test "a saved guess that no bench could have made is passed over, and the other moves stand" {
  guessed = each("[[2,3,4,5,5,7]]", "[]", "[[],[]]", "[{List.filled(70, "[1,1]").join(",")}]")
  tab = open_tab("/")
  store_game(tab, 1, game_of(moves: [`{"ask":5}`, guess_of(guessed)]))
  tab.reload()
  expect speech(tab) == "My dice make 5 in exactly 2 ways."
  expect hidden_row(tab) == "? ? ? 2 ? ? ?" and tally(tab) == "1 coin spent · par is 5"
}

test "a face that's out of range in one cup doesn't cost the stars of another" {
  tab = open_tab("/?cup=2")
  save =
    `{"cups":{"1":{"moves":[{"guess":[[1,3],[1,2,4]]}]},"2":{"moves":[{"guess":[[1,25],[1,2]]}]}}}`
  store_save(tab, save)
  tab.reload()
  tab.click("Ask about 3")
  expect tab.stored(:local, "{save_key}.replaced") == save
  tab.click("All cups")
  expect tab.texts(css(".cup-card .note"))[0] == "d2 + d3 ★★★"
}

type Part = a_move | the_bench | another_cup | last_played

// None of these is a move or a bench. The last is a move that a later version might add.
const junk: List<Text> = [
  "7",
  `"x"`,
  "[]",
  `{"ask":1e99}`,
  `{"guess":[[0,1],[1,2]]}`,
  `{"dice":[[1,2]]}`,
  `{"moves":{}}`,
  `{"hint":3}`,
  `{"peek":3}`,
]

test "damage to a part of the save loses only that part, even after the next move" {
  set_time_limit(120s)
  (part, damage) = (each(Part.all), each(junk))
  moves: List<Text> = [`{"ask":5}`, if part == :a_move { damage } else { `{"ask":6}` }, `{"ask":7}`]
  carved = if part == :the_bench { damage } else { `{"dice":[[1,3],[1,null,null]]}` }
  save = save_of(
    [
      (1, game_of(moves: moves, bench: carved)),
      (3, if part == :another_cup { damage } else { `{"moves":[{"ask":2}]}` }),
    ],
    last_played: if part == :last_played { damage } else { `"3"` },
  )

  other = open_tab("/?cup=2")
  store_save(other, save)
  tab = open_tab("/")
  expect tab.address() == if part == :last_played { "/?cup=1" } else { "/?cup=3" }
  other.click("Ask about 3")
  tab.visit("/?cup=1")
  tab.reload()
  expect hidden_row(tab) == if part == :a_move { "? ? ? 2 ? 1 ?" } else { "? ? ? 2 0 1 ?" }
  expect your_row(tab) == if part == :the_bench { "1 0 0 0 0 0 0" } else { "1 0 1 0 0 0 0" }
  tab.visit("/?cup=3")
  expect hidden_row(tab).starts_with(if part == :another_cup { "? ?" } else { "4 ?" })
}

test "the game can be played when nothing can be saved" {
  tab = open_tab("/")
  tab.set_storage_full(true)
  tab.click("Ask about 5")
  carve(tab, [3, 2, 4])
  tab.click("Guess these dice")
  expect tab.is_visible("You found the very dice!") and tally(tab) == "1 coin spent · par is 5"
}
