// Asking for a hint.
import json
import test_tabs { BrowserTab, css, open_tab, wait }
import ./player {
  bench, carve, hidden_row, marked_faces, set_bench, speech, stars, start_over, take_hint, tally,
}
import ./rules/bench as bench_rules { Spot }
import ./save_helpers { bench_of, damage_another_cup, game_of, store_game }

with test_tabs

const shape_note = "Hints need dice shaped like the hidden ones."
const lost_star = "Taking a hint cost you a star: a game with a hint earns two at most."

const will_do = "Those dice will do. Guess them."
const changed = "You've changed your dice since I looked."

test "hints carve the lowest number first, uncover nothing, and are free once the dice will do" {
  tab = open_tab("/")
  expect tab.texts(css(".hint .price")) == ["2 coins"]
  expect take_hint(tab) == "1 _ / 1 2 _" and speech(tab) == "I've carved 2 on die 2."
  expect take_hint(tab) == "1 3 / 1 2 _" and speech(tab) == "I've carved 3 on die 1."
  expect take_hint(tab) == "1 3 / 1 2 4" and tally(tab) == "6 coins spent · par is 5"
  expect hidden_row(tab) == "? ? ? ? ? ? ?"
  expect take_hint(tab) == "1 3 / 1 2 4" and speech(tab) == "Those dice will do. Guess them."
  expect tally(tab) == "6 coins spent · par is 5"
  tab.click("Guess these dice")
  expect stars(tab) == "★★☆" and not tab.is_visible(lost_star)
}

test "a hint costs a star under par, but hearing that the dice will do doesn't" {
  tab = open_tab("/?cup=4")
  carve(tab, [2, 3, 4, 2, 3])
  expect take_hint(tab) == "1 2 3 4 / 1 2 3 4"
  tab.click("Guess these dice")
  expect tally(tab) == "2 coins spent · par is 5" and stars(tab) == "★★☆"
  expect tab.is_visible(lost_star)
  tab.click("All cups")
  expect tab.texts(css(".cup-card .note"))[3] == "d4 + d4 ★★☆"
  tab.click("Close")

  start_over(tab)
  carve(tab, [2, 3, 4, 2, 3, 4])
  tab.click("Ask for a hint")
  tab.click("Guess these dice")
  expect tally(tab) == "0 coins spent · par is 5" and stars(tab) == "★★★"
  expect not tab.is_visible(lost_star)
}

test "Undo takes back a hint but not its coins, and the same bench is paid for once" {
  tab = open_tab("/?cup=5")
  carve(tab, [2, 4, 8, 4, 4, 4])
  expect take_hint(tab) == "1 2 _ 8 / 1 4 4 _" and tally(tab).starts_with("2 coins spent")
  expect speech(tab) == "I've rubbed out 2 faces. Carry on from there."
  tab.click("Undo")
  expect bench(tab) == "1 2 4 8 / 1 4 4 4" and tally(tab).starts_with("2 coins spent")
  tab.reload()
  set_bench(tab, "8 4 2 1 / 1 4 4 4")
  expect take_hint(tab) == "8 _ 2 1 / 1 4 4 _" and tally(tab).starts_with("2 coins spent")
  expect take_hint(tab) == "8 6 2 1 / 1 4 4 _" and tally(tab).starts_with("4 coins spent")
}

test "a tie goes to the lower aim, and an aim may have a face above the clue's limit" {
  tab = open_tab("/?cup=2")
  carve(tab, [2, 4])
  expect take_hint(tab) == "1 2 _ / 1 _ _"
  expect speech(tab) == "I've rubbed out 1 face. Carry on from there."

  tab.visit("/?cup=11")
  carve(tab, [2, 2, 4, 5, 5, 5, 7, 9, 11])
  expect take_hint(tab) == "1 2 2 4 5 5 / 1 5 7 9 11 15"
  expect speech(tab) == "I've carved 15 on die 2."
  tab.click("Guess these dice")
  expect tab.is_visible("You carved a twin!")
}

test "a hint needs the hidden dice's shape, in any order" {
  tab = open_tab("/")
  tab.click("Add a face to die 1")
  expect tab.is_disabled("Ask for a hint") and tab.is_visible(shape_note)
  tab.click("Take a face off die 2")
  expect not tab.is_visible(shape_note)
  expect take_hint(tab) == "1 2 _ / 1 _" and speech(tab) == "I've carved 2 on die 1."
  tab.click("Add a die")
  expect tab.is_disabled("Ask for a hint") and tab.is_visible(shape_note)
}

test "dice that will do leave no step to undo, and a hint keeps the earlier steps" {
  tab = open_tab("/")
  carve(tab, [3, 2])
  for _ in 0..2 { tab.click("Ask for a hint") }
  for earlier in ["1 3 / 1 2 _", "1 3 / 1 _ _", "1 _ / 1 _ _"] {
    tab.click("Undo")
    expect bench(tab) == earlier
  }

  expect tab.is_disabled("Undo")
}

test "she takes back her approval when a face is recarved, and Undo restores it" {
  tab = open_tab("/")
  carve(tab, [3, 2, 4])
  tab.click("Ask for a hint")
  expect speech(tab) == will_do and tally(tab).starts_with("0 coins spent")
  tab.press_in("Die 1, face 2: 3", "4")
  expect speech(tab) == changed and tally(tab).starts_with("0 coins spent")
  expect tab.texts(css(".echo")).is_empty()
  tab.click("Undo")
  expect speech(tab) == will_do and tally(tab).starts_with("0 coins spent")
}

test "any other bench counts as changed, in every tab and after a reload, until the next move" {
  (tab, other) = (open_tab("/"), open_tab("/"))
  carve(tab, [3, 2, 4])
  tab.click("Ask for a hint")
  match each("reorder", "Erase this face", "Clear", "Add a die", "Add a face to die 1") {
    "reorder" => set_bench(other, "3 1 / 1 2 4")
    button => other.click(button)
  }

  expect speech(tab) == changed and speech(other) == changed
  tab.reload()
  expect speech(tab) == changed
  tab.click("Ask about 5")
  expect speech(tab) == "My dice make 5 in exactly 2 ways."
}

test "a hint that changed the bench stands after more carving" {
  tab = open_tab("/")
  tab.click("Ask for a hint")
  carve(tab, [3, 4])
  expect bench(tab) == "1 3 / 1 2 4" and speech(tab) == "I've carved 2 on die 2."
}

test "two tabs share a hint, and neither pays for it again" {
  (first, second) = (open_tab("/"), open_tab("/"))
  carve(second, [3])
  first.click("Ask for a hint")
  expect bench(second) == "1 3 / 1 2 _" and speech(second) == "I've carved 2 on die 2."
  expect second.is_disabled("Undo")
  first.click("Undo")
  expect take_hint(second) == "1 3 / 1 2 _"
  expect [first, second].all(tab => tally(tab) == "2 coins spent · par is 5")
}

test "the focus stays on the button, and the next digit doesn't carve over the hint" {
  tab = open_tab("/")
  carve(tab, [3])
  tab.press_in("Ask for a hint", each("enter", "space"))
  expect tab.is_focused("Ask for a hint")
  tab.press("4")
  expect bench(tab) == "1 3 / 1 2 4"
}

test "a saved hint on a bench of another shape is passed over" {
  tab = open_tab("/")
  store_game(tab, 1, game_of(moves: [`{"ask":5}`, `{"hint":{"dice":[[1,null],[1,null]]}}`]))
  tab.reload()
  expect speech(tab) == "My dice make 5 in exactly 2 ways."
  expect tally(tab) == "1 coin spent · par is 5"
}

test "the faces that she changed stay marked until the bench next changes" {
  (tab, other) = (open_tab("/?cup=5"), open_tab("/?cup=5"))
  carve(tab, [2, 4, 8, 4, 4, 4])
  expect marked_faces(tab) == ""
  tab.click("Ask for a hint")
  expect marked_faces(tab) == "1.3 2.4" and marked_faces(other) == "1.3 2.4"

  // None of these changes the bench.
  tab.click("Ask about 5")
  tab.press_in("Die 1, face 2: 2", "2")
  tab.reload()
  expect marked_faces(tab) == "1.3 2.4"
  tab.click("Ask for a hint")
  expect marked_faces(tab) == "1.3"

  (who, button) = each((tab, "Undo"), (tab, "Clear"), (tab, "Carve 7"), (other, "Add a die"))
  who.click(button)
  expect marked_faces(tab) == "" and marked_faces(other) == ""

  // They don't come back with the bench that she left.
  if button == "Undo" { tab.click("Carve 6") } else { who.click("Undo") }
  expect bench(tab) == "1 2 6 8 / 1 4 4 _" and marked_faces(tab) == ""
}

test "the last hint's mark outlasts hearing that the dice will do, and damage to another cup" {
  tab = open_tab("/")
  carve(tab, [3, 2])
  for _ in 0..2 { tab.click("Ask for a hint") }
  damage_another_cup(tab)
  tab.reload()
  expect marked_faces(tab) == "2.3" and tally(tab) == "2 coins spent · par is 5"
}

test "the line beside the button comes back with the bench that she left, but the mark doesn't" {
  reply = "I've carved 2 on die 2."
  tab = open_tab("/?cup=1")
  tab.resize(390, 800)
  tab.click("Ask for a hint")
  expect speech(tab) == reply and tab.texts(css(".echo")) == [reply] and marked_faces(tab) == "2.2"
  tab.click("Undo")
  expect speech(tab) == reply and tab.texts(css(".echo")).is_empty() and marked_faces(tab) == ""
  set_bench(tab, "1 _ / 1 2 _")
  expect tab.texts(css(".echo")) == [reply] and marked_faces(tab) == ""
  expect tally(tab) == "2 coins spent · par is 5"
}

test "on a phone, her reply and the changed faces are in sight together" {
  set_time_limit(120s)
  (width, height) = each((360, 560), (740, 360))
  tab = open_tab("/?cup=12")
  tab.resize(width, height)
  set_bench(tab, "9 _ _ _ / 1 _ _ _ / 1 _ _ _ _ 9")
  tab.scroll_by(css(".bench"), 0.0, 330.0)
  tab.click("Ask for a hint")
  wait(1s)
  expect tab.texts(css(".echo")) == [speech(tab)] and tab.count(css(".marked")) > 0
  for box in tab.bounding_boxes(css(".echo, .marked, .hint")) {
    expect box.y >= 0.0 and box.y + box.height <= F64(height)
  }

  expect not tab.overflows_horizontally(css("html"))
  tab.click("Carve 2")
  expect tab.texts(css(".echo")).is_empty()
}

fn expect_marks_are_clear(tab: BrowserTab) {
  drawn = tab.bounding_boxes(css(".bench .face :is(circle, text, .underline)"))
  for mark in tab.bounding_boxes(css(".mark")) { expect not drawn.any(part => part.overlaps(mark)) }
}

test "on a phone, a marked 5 shows all five pips" {
  set_time_limit(120s)
  tab = open_tab("/?cup=9")
  tab.resize(390, 800)
  set_bench(tab, "1 2 5 6 / 1 3 3 5 _ 7")
  expect take_hint(tab) == "1 2 5 6 / 1 3 3 5 5 7" and marked_faces(tab) == "2.5"
  expect tab.count(css(".marked circle")) == 5
  expect tab.bounding_box(css(".mark")).overlaps(tab.bounding_box(css("#face-1-4")))
  expect_marks_are_clear(tab)
}

test "a mark is clear of every pip and numeral, on its own face and on its neighbors" {
  set_time_limit(120s)
  tab = open_tab("/")

  // A phone wraps these dice, which puts their rows as close as they ever are.
  dice = List.filled_by(3, die => List.filled_by(12, side => some(1 + (die * 12 + side) % 24)))
  spots = List.filled_by(36, i => Spot { die: i / 12, side: i % 12 })
  store_game(tab, 1, game_of(bench: bench_of(dice), marked: json.encode(spots)))
  for width in [320, 390, 700, 1280] {
    tab.resize(width, 800)
    expect tab.count(css(".mark")) == 36
    expect_marks_are_clear(tab)
  }
}
