// How faces are drawn.
import test_tabs { BrowserTab, css, open_tab }
import ./player { carve, unfold_sets }
import ./rules/family
import ./rules/shelf
import ./save_helpers { open_ending }

with test_tabs

// What's drawn on the faces within some part of the page.
fn pips_and_numerals(tab: BrowserTab, part: Str) -> (Int, Text) {
  (tab.count(css("{part} .face circle")), tab.texts(css("{part} .face text")).join(" "))
}

test "a 6 is pips, and an 8 and a 9 are numerals, on the bench, under the cup and on a card" {
  tab = open_tab("/?cup=5")
  carve(tab, [2, 6, 8, 4, 4, 9])
  expect pips_and_numerals(tab, "#face-0-2") == (6, "")
  expect pips_and_numerals(tab, "#face-0-3") == (0, "8")
    and pips_and_numerals(tab, "#face-1-3") == (0, "9")
  tab.click("Guess these dice")
  expect pips_and_numerals(tab, ".found") == (18, "8 9")
    and pips_and_numerals(tab, ".set") == (18, "8 9")
  expect tab.is_visible("The search found no twins among sets of two dice.")
}

fn expect_drawn(tab: BrowserTab, part: Str, faces: [Int]) {
  numerals = faces.filter(face => face > 6).map(face => "{face}").join(" ")
  expect pips_and_numerals(tab, part) == (faces.filter(face => face <= 6).sum(), numerals)
  expect tab.count(css("{part} .face .underline")) == faces.count(face => face == 9)
}

test "every face is pips up to 6 and then a numeral, and only a 9 is underlined" {
  tab = open_tab("/")
  tab.focus("Die 1, face 1: 1")
  for face in 1..=24 {
    expect_drawn(tab, "#face-0-0", [face])
    tab.press("up")
  }
}

test "every ending on the shelf draws its faces that way, under the cup and on each card" {
  set_time_limit(120s)
  number = each(1..=shelf.puzzles.size)
  hiding = shelf.puzzles[number - 1].cup
  tab = open_ending(number, hiding.dice)
  unfold_sets(tab)
  expect_drawn(tab, ".found", hiding.dice.flat_map(die => die.map(face => Int(face))))
  for i, member in family.of(hiding, hiding.dice) {
    faces = member.dice.flat_map(die => die.map(face => Int(face)))
    expect_drawn(tab, ".set:nth-child({i + 1})", faces)
  }
}
