// The winning dice that the dice maker's hints lead toward.
import ./bench { Bench, Spot, TrialDie, can_become }
import ./chart { Chart }
import ./cup { Clues, Cup }
import ./dice { Dice, Die, Face, roll_alike, shape }
import ./twins

// Whether the bench's dice have the clues' numbers of faces, in any order.
pub fn is_possible(trial: Bench, clues: Clues) -> Bool {
  claim result == is_permutation(trial.sides(), clues.sides)

  trial.sides().sorted() == clues.sides.sorted()
}

// The aim lies on the bench face for face. Each carved face that it keeps is in that face's place,
// and the rest of each die's numbers rise from left to right.
pub fn choose(hiding: Cup, trial: Bench) -> Dice {
  require is_possible(trial, hiding.clues())

  claim shape(result) == trial.sides() and roll_alike(result, hiding.dice)

  // If the bench can be finished as any of the winners, it can be finished as the aim.
  claim if is_on_course(hiding, trial) { trial.can_become(result) }

  // The best aim loses the fewest carved faces, and in a tie has the lower numbers.
  ranked = winners(hiding, trial.sides()).map(set => {
    laid = laid_on(trial, set)
    (misfits(trial, laid).size, set.map(die => die.sorted()), laid)
  })

  (_, _, best) = ranked.min() else panic("the hidden dice have that shape, in some order")
  best
}

// Whether a winner that the search finds has all of the carved faces, wherever they sit on their
// die.
pub spec fn is_on_course(hiding: Cup, trial: Bench) -> Bool {
  any set in winners(hiding, trial.sides()) {
    every die in 0..set.size { has_all(set[die], trial.dice[die]) }
  }
}

spec fn has_all(faces: Die, carved: TrialDie) -> Bool {
  every face: Face { carved.count_of(some(face)) <= faces.count_of(face) }
}

// The carved faces that differ from the aim's, in reading order.
pub fn misfits(trial: Bench, aim: [Die]) -> List<Spot> {
  require shape(aim) == trial.sides()

  claim every spot: Spot {
    result.has(spot)
      == (trial.has(spot) and trial.at(spot) is some(face) and face != aim[spot.die][spot.side])
  }

  claim result.is_empty() == trial.can_become(aim)

  found =
    trial.spots().filter(spot => trial.at(spot) is some(face) and face != aim[spot.die][spot.side])
  prove every die, faces in trial.dice {
    every side, face in faces {
      face is none or face == aim[die][side] or found.has(Spot { die, side })
    }
  }

  found
}

// The hidden dice and their twins, in each order that gives them these numbers of sides.
fn winners(hiding: Cup, sides: [Int]) -> List<Dice> {
  claim every set in result { shape(set) == sides and roll_alike(set, hiding.dice) }

  target = Chart.of(hiding.dice)
  twins.candidates_shaped(target, sides.sorted())
    .flat_map(set => orders(set))
    .filter(set => shape(set) == sides and target.is_made_by(set))
}

fn orders(set: [Die]) -> List<Dice> {
  match set {
    [a, b] => [[a, b], [b, a]]
    [a, b, c] => [[a, b, c], [a, c, b], [b, a, c], [b, c, a], [c, a, b], [c, b, a]]
    else => panic("a cup has two dice or three")
  }
}

fn laid_on(trial: Bench, set: [Die]) -> Dice {
  require shape(set) == trial.sides()

  claim shape(result) == shape(set) and roll_alike(result, set)
  claim every die in 0..set.size {
    if has_all(set[die], trial.dice[die]) { can_become(trial.dice[die], result[die]) }
  }

  laid = List.filled_by(set.size, die => lined_up(set[die], trial.dice[die]))
  prove every total: Int { dice.ways(laid, total) == dice.ways(set, total) } by {
    dice.order_of_faces_is_ignored(laid, set, total)
  }

  laid
}

// Rearranges a die's faces to agree with as many carved ones as they can, from the left.
fn lined_up(faces: Die, carved: TrialDie) -> Die {
  require faces.size == carved.size

  claim is_permutation(result, faces)
  claim if has_all(faces, carved) { can_become(carved, result) }

  var spare = faces.sorted(), kept: TrialDie = []
  for side, face in carved {
    // Each face of the die is either kept or spare.
    invariant every it: Face {
      kept.count_of(some(it)) + spare.count_of(it) == faces.count_of(it)
    }

    invariant kept.size == side and spare.size == faces.size - side + kept.count_of(none)
    invariant if has_all(faces, carved) { kept == carved[..side] }

    if face is some(number) and spare.find(number) is some(at) {
      kept.push(spare.remove(at))
    } else {
      kept.push(none)
    }
  }

  var lined: Die = []
  for side, face in kept {
    invariant every it: Face {
      lined.count_of(it) + kept[side..].count_of(some(it)) + spare.count_of(it)
        == faces.count_of(it)
    }

    invariant spare.size == kept[side..].count_of(none)

    lined.push(face else spare.remove(0))
  }

  lined
}

expect lined_up([1, 2, 4, 4], [4, 4, none, 4]) == [4, 4, 1, 2]
expect lined_up([5, 3, 1], [none, 9, none]) == [1, 3, 5]
