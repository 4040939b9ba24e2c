// Names a cup, in an address or a saved game.
import time
import ./maker { Grade }
import ./shelf { Puzzle }

pub type ShelfNumber = Int where 1 <= it <= shelf.puzzles.size

pub type CupId = shelved(ShelfNumber) | daily(time.Date) | fresh(Grade, seed: Int)

pub fn CupId.code(self) -> Text {
  match self {
    :shelved(number) => "{number}"
    :daily(date) => "{date}"
    :fresh(grade, seed) => "{grade.name}-{seed}"
  }
}

pub fn CupId.parse(code: Str) -> CupId? {
  if code.to_int() is some(number) { return :shelved(try ShelfNumber.of(number)) }
  if time.Date.parse(code) is some(date) { return :daily(date) }
  (grade, some(seed)) = code.cut('-') else return none
  :fresh(try Grade.from_name(grade), try seed.to_int())
}

// So a link opens the cup that it was made for, and no two cups share a saved game.
pub proof fn code_reads_back(id: CupId) { claim CupId.parse(id.code()) == id }

pub fn CupId.puzzle(self) -> Puzzle {
  match self {
    :shelved(number) => shelf.puzzles[number - 1]
    :daily(date) => Puzzle {
      title: "The Daily Cup",
      greeting: "I set out one cup each day, and everyone who calls gets the same dice.",
      cup: maker.make(:journeyman, date.day_number()),
    }
    :fresh(grade, seed) => Puzzle {
      title: "{grade.title}'s Cup",
      greeting: "These are fresh off the lathe. Name a total.",
      cup: maker.make(grade, seed),
    }
  }
}

pub fn CupId.caption(self) -> Text {
  match self {
    :shelved(number) => "Cup {number} of {shelf.puzzles.size}"
    :daily(date) => "{date}"
    :fresh(_, seed) => "No. {seed}"
  }
}

pub fn CupId.next_on_shelf(self) -> CupId? {
  :shelved(number) = self else return none
  :shelved(try ShelfNumber.of(number + 1))
}

test "every id reads back from its code, and has a cup" (id: CupId) {
  expect CupId.parse(id.code()) == id
  expect id.puzzle().cup.dice.size is 2 | 3
}

expect CupId.parse(each("", "0", "13", "-1", "master", "master-", "king-4", "2027-02-30")) is none
expect CupId.shelved(12).next_on_shelf() is none
