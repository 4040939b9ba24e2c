// Lists dice by brute force, to check the searches against.
import ./cup { Cup }
import ./dice { Dice, Die, Face }
import ./maker { Grade }
import ./shelf

// Every set of this shape in which each die has a 1, and no face above `top`.
pub fn every_set(sides: [Int], top: Face) -> List<Dice> {
  size = sides.first() else return [[]]
  var sets = List<Dice>()
  for rest in every_set(sides[1..], top) {
    for die in every_die(size, top) { sets.push([die] + rest) }
  }

  sets
}

fn every_die(size: Int, top: Face) -> List<Die> {
  if size == 1 { return [[1]] }
  var found = List<Die>()
  for die in every_die(size - 1, top) {
    for face in die[die.size - 1]..=top { found.push(die + [Face(face)]) }
  }

  found
}

// The total of each combination, in order. This shares no code with Chart.
pub fn rolls(set: [Die]) -> List<Int> {
  var totals: List<Int> = [0]
  for die in set {
    totals = totals.flat_map(total => die.map(face => total + face))
  }

  totals.sorted()
}

// The whole shelf, and some cups of each grade.
pub fn real_cups() -> List<Cup> {
  shelf.puzzles.map(puzzle => puzzle.cup)
    + Grade.all.flat_map(grade => List.filled_by(40, seed => maker.make(grade, seed)))
}
