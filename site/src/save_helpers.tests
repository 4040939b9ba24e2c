// How the page tests read and write the browser's save. They spell its JSON out, and don't use the
// page's types, so that they'd notice if an old save stopped opening.
import json
import test_tabs { BrowserTab, open_blank_tab, open_tab }
import ./rules/dice { Dice }

pub const save_key = "dice-under-the-cup"

pub fn stored_save(tab: BrowserTab) -> Text? { tab.stored(:local, save_key) }

// The page takes this for another tab's write.
pub fn store_save(tab: BrowserTab, save: Str?, is_heard: Bool = true) {
  tab.store(:local, save_key, save, is_heard: is_heard)
}

// These two take each part as JSON, which may be damaged, and leave out a part that isn't given.
pub fn save_of(games: [(Int, Text)], last_played: Str? = none) -> Text {
  cups = games.map(((cup, game)) => member("{cup}", game))
  object([member("cups", object(cups)), member("last_played", last_played)])
}

pub fn game_of(moves: [Text] = [], bench: Str? = none, marked: Str? = none) -> Text {
  listed = if moves.is_empty() { none } else { some("[{moves.join(",")}]") }
  object([member("moves", listed), member("bench", bench), member("marked", marked)])
}

pub fn guess_of(dice: Str) -> Text { object([member("guess", dice)]) }
pub fn bench_of(dice: List<List<Int?>>) -> Text { object([member("dice", json.encode(dice))]) }

fn object(members: [Text?]) -> Text { "\{{members.filter_map(it => it).join(",")}}" }
fn member(name: Str, value: Str?) -> Text? { "\"{name}\":{try value}" }

expect save_of(
  [(3, game_of(moves: [guess_of("[]")], bench: bench_of([[1, none]])))],
  last_played: "7",
) == `{"cups":{"3":{"moves":[{"guess":[]}],"bench":{"dice":[[1,null]]}}},"last_played":7}`

// Leaves the save with just this game.
pub fn store_game(tab: BrowserTab, cup: Int, game: Text) { store_save(tab, save_of([(cup, game)])) }

// Opens the ending of a cup on the shelf, from a save in which these dice won it.
pub fn open_ending(cup: Int, winner: Dice, browser: Str = "tab") -> BrowserTab {
  tab = open_blank_tab(browser: browser)
  store_game(tab, cup, game_of(moves: [guess_of(json.encode(winner))]))
  tab.visit("/?cup={cup}")
  tab
}

// If cup 1 has been played, it puts a game that can't be read ahead of that one.
pub fn damage_another_cup(tab: BrowserTab) {
  save = stored_save(tab) else return
  store_save(tab, save.replace(`"cups":{"1"`, `"cups":{"2":7,"1"`))
}

// A tab that wakes finds only the latest save. So a sleeper has a browser to itself, and hears of
// another's moves when it's handed that one's save.
pub fn hand_over(from: BrowserTab, to: BrowserTab, is_heard: Bool = true) {
  store_save(to, stored_save(from), is_heard: is_heard)
}

pub fn sleep_through(sleeper: BrowserTab, moves: fn(BrowserTab)) {
  other = open_tab(sleeper.address(), browser: "other")
  hand_over(sleeper, other)
  moves(other)
  hand_over(other, sleeper)
}
