// Makes new cups. A seed always gives the same one, so a cup can be shared and a game resumed.
import random { Rng }
import ./cup { Cup }
import ./dice { Die, Face, is_ordinary }

pub table Grade | title: Str   | top: Face {
  apprentice    | "Apprentice" | 7
  journeyman    | "Journeyman" | 9
  master        | "Master"     | 8
}

pub fn Grade.sides(self) -> List<Int> {
  match self {
    :apprentice => [4, 4]
    :journeyman => [4, 6]
    :master => [4, 4, 4]
  }
}

pub fn make(grade: Grade, seed: Int) -> Cup {
  claim result.clues().sides == grade.sides() and result.top == grade.top
  claim every die in result.dice { not is_ordinary(die) }

  var rng = random.new(seed)
  is_layered = rng.chance(0.6)
  Cup {
    dice: grade.sides().map(sides => odd_die(edit rng, sides, grade.top, is_layered)),
    top: grade.top,
  }
}

fn odd_die(edit rng: Rng, sides: Int, top: Face, is_layered: Bool) -> Die {
  loop {
    die = if is_layered { layered_die(edit rng, sides, top) } else { any_die(edit rng, sides, top) }
    if is_interesting(die) { return die }
  }
}

fn any_die(edit rng: Rng, sides: Int, top: Int) -> Die {
  List.filled_by(sides, i => Face(if i == 0 { 1 } else { 1 + rng.below(top) })).sorted()
}

// Half of its faces are the other half plus a step. Two such dice can trade steps without changing
// their chart, so they tend to have twins, which dice that are picked freely seldom do.
fn layered_die(edit rng: Rng, sides: Int, top: Int) -> Die {
  step = 1 + rng.below(top - 2)
  half = any_die(edit rng, sides / 2, top - step)
  (half + half.map(face => Face(face + step))).sorted()
}

fn is_interesting(die: Die) -> Bool { Set.of(die).size >= 3 and not is_ordinary(die) }
