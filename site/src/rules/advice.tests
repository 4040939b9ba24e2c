import ./bench { Spot }
import ./dice { Face }
import ./every_set { every_set, real_cups, rolls }
import ./twins

const cups = real_cups()

// The proof is about finished dice. Here some of a winner's faces may still be blank.
test "dice that could still win are never ruled out" (
  cup: u8,
  twin: u8,
  asked: List<u8>,
  erased: List<u8>,
) {
  hiding = cups[Int(cup) % cups.size]
  winners = [hiding.dice] + twins.find(hiding)
  set = winners[Int(twin) % winners.size]
  var trial = Bench(shape(set)), played = Game(hiding)
  spots = trial.spots()
  for spot in spots { trial.apply(:carve(spot, set[spot.die][spot.side])) }
  for place in erased { trial.apply(:carve(spots[Int(place) % spots.size], none)) }
  for total in asked { played.ask(Int(total) % (played.clues.highest() + 1)) }

  given = of(trial, played.clues, columns.of(played, trial.carved()))
  if erased.is_empty() {
    expect given == :might_win
  } else {
    expect given is :too_few_ways(_) | :blanks(_)
  }
}

// Whatever is the same in every chart that the clues allow, the player knows without asking.
test "approved dice have a bar wherever all dice that fit the clues do, and none where none do" {
  set_time_limit(120s)
  hiding =
    each(Cup { dice: [[1, 2], [1, 3]], top: 3 }, Cup { dice: [[1, 2], [1, 1], [1, 2]], top: 2 })
  played = Game(hiding)
  possible = every_set(played.clues.sides, hiding.top).map(set => rolls(set))
  var trial = Bench(played.clues.sides), approved = 0
  spots = trial.spots()

  // Each face runs from 1 to 4.
  for number in 0..Int(4).pow(spots.size) {
    for i, spot in spots {
      trial.apply(:carve(spot, Face(1 + number / Int(4).pow(i) % 4)))
    }

    if of(trial, played.clues, columns.of(played, trial.carved())) != :might_win { continue }
    approved += 1
    totals = rolls(trial.carved())
    for total in 0..=12 {
      expect possible.any(other => other.has(total) == totals.has(total))
    }
  }

  expect approved > 0
}
