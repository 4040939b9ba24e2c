// The winning dice that the dice maker's hints lead toward.
import ./bench { Bench, Spot, TrialDie }
import ./chart { Chart }
import ./cup { Clues, Cup }
import ./dice { Dice, Die, roll_alike, shape }
import ./twins

// Whether the bench's dice have the clues' numbers of faces, in any order.
pub fn is_possible(trial: Bench, clues: Clues) -> Bool {
  claim result == is_permutation(trial.sides(), clues.sides)

  trial.sides().sorted() == clues.sides.sorted()
}

// The aim lies on the bench face for face. Each carved face that it keeps is in that face's place,
// and the rest of each die's numbers rise from left to right.
pub fn choose(hiding: Cup, trial: Bench) -> Dice {
  require is_possible(trial, hiding.clues())

  claim shape(result) == trial.sides() and roll_alike(result, hiding.dice)

  sets = winners(hiding, trial.sides())
  best = sets.min_by(set => rank(trial, set)) else panic("the hidden dice have that shape")
  laid_on(trial, best)
}

// The best aim loses the fewest carved faces, and in a tie has the lower numbers.
fn rank(trial: Bench, set: [Die]) -> (Int, Dice) {
  (misfits(trial, laid_on(trial, set)).size, set.map(die => die.sorted()))
}

// The carved faces that differ from the aim's, in reading order.
pub fn misfits(trial: Bench, aim: [Die]) -> List<Spot> {
  trial.spots().filter(spot => trial.at(spot) is some(face) and face != aim[spot.die][spot.side])
}

// The hidden dice and their twins, in each order that gives them these numbers of sides.
fn winners(hiding: Cup, sides: [Int]) -> List<Dice> {
  claim every set in result { shape(set) == sides and roll_alike(set, hiding.dice) }

  target = Chart.of(hiding.dice)
  twins.candidates_shaped(target, sides.sorted())
    .flat_map(set => orders(set))
    .filter(set => shape(set) == sides and target.first_difference(Chart.of(set)) is none)
}

fn orders(set: [Die]) -> List<Dice> {
  match set {
    [a, b] => [[a, b], [b, a]]
    [a, b, c] => [[a, b, c], [a, c, b], [b, a, c], [b, c, a], [c, a, b], [c, b, a]]
    else => panic("a cup has two dice or three")
  }
}

fn laid_on(trial: Bench, set: [Die]) -> Dice {
  List.filled_by(set.size, die => lined_up(set[die], trial.dice[die]))
}

// Rearranges a die's faces to agree with as many carved ones as they can, from the left.
fn lined_up(faces: Die, carved: TrialDie) -> Die {
  require faces.size == carved.size

  claim is_permutation(result, faces)

  var spare = faces.sorted(), kept: TrialDie = []
  for face in carved {
    if face is some(number) and spare.find(number) is some(at) {
      kept.push(spare.remove(at))
    } else {
      kept.push(none)
    }
  }

  var lined: Die = []
  for face in kept { lined.push(face else spare.remove(0)) }
  lined
}

expect lined_up([1, 2, 4, 4], [4, 4, none, 4]) == [4, 4, 1, 2]
expect lined_up([5, 3, 1], [none, 9, none]) == [1, 3, 5]
