import ./bench { Spot }
import ./every_set { real_cups }
import ./twins

const cups = real_cups()

// The proof is about finished dice. Here some of a winner's faces may still be blank.
test "dice that could still win are never ruled out" (
  cup: u8,
  twin: u8,
  asked: List<u8>,
  erased: List<u8>,
) {
  hiding = cups[Int(cup) % cups.size]
  winners = [hiding.dice] + twins.find(hiding)
  set = winners[Int(twin) % winners.size]
  var trial = Bench(shape(set)), played = Game(hiding)
  spots = trial.spots()
  for spot in spots { trial.apply(:carve(spot, set[spot.die][spot.side])) }
  for place in erased { trial.apply(:carve(spots[Int(place) % spots.size], none)) }
  for total in asked { played.ask(Int(total) % (played.clues.highest() + 1)) }

  given = of(trial, played.clues, columns.of(played, trial.carved()))
  if erased.is_empty() {
    expect given == :might_win
  } else {
    expect given is :too_few_ways(_) | :blanks(_)
  }
}
