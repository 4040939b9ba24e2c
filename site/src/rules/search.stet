// Works dice out from their chart as a person would, from the lowest total up.
import ./chart { Chart }
import ./cup { Clues }
import ./dice { Dice, Die, Face }

// Visits the sets, whole or partly carved, that fit the clues and are right as far as they go.
// `visit` returns whether to go on carving the set that it was given.
pub fn explore(target: Chart, clues: Clues, visit: fn([Die], Chart) -> Bool) {
  var set: Dice = clues.sides.map(_ => [1])
  carve_next(edit set, 1, 0, target, clues, visit)
}

// At the lowest total that has too few ways, some die has to gain the face that makes that total
// with the others' 1s. The only choice is which die.
fn carve_next(
  edit set: Dice,
  last_face: Int,
  last_die: Int,
  target: Chart,
  clues: Clues,
  visit: fn([Die], Chart) -> Bool,
) {
  so_far = Chart.of(set)
  if not visit(set, so_far) { return }
  total = target.first_difference(so_far) else return
  face = Face.of(total - (set.size - 1)) else return
  if so_far.at(total) > target.at(total) or face > clues.top { return }

  // Equal faces are handed out from left to right, so that no set is reached twice.
  first_die = if face == last_face { last_die } else { 0 }
  for die in first_die..set.size {
    if set[die].size == clues.sides[die] or repeats_neighbor(set, clues, die) { continue }
    set[die].push(face)
    carve_next(edit set, face, die, target, clues, visit)
    _ = set[die].pop()
  }
}

// Of two dice that are alike so far, only the first has to be tried.
fn repeats_neighbor(set: [Die], clues: Clues, die: Int) -> Bool {
  die > 0 and clues.sides[die] == clues.sides[die - 1] and set[die] == set[die - 1]
}
