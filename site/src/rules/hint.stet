// What the dice maker does to the bench when she's asked for a hint.
import ./aim
import ./bench { Bench, Spot }
import ./chart { Chart }
import ./cup { Cup }
import ./dice { Face, roll_alike }

pub type Hint = rub_out(List<Spot>) | carve(Spot, Face) | will_do

pub fn of(hiding: Cup, trial: Bench) -> Hint {
  require aim.is_possible(trial, hiding.clues())

  // She approves all dice that would win, and no others.
  claim (result == :will_do) == (trial.finished() is some(set) and roll_alike(set, hiding.dice))

  if would_win(trial, Chart.of(hiding.dice)) { return :will_do }
  goal = aim.choose(hiding, trial)
  wrong = aim.misfits(trial, goal)
  if not wrong.is_empty() { return :rub_out(wrong) }

  // Of equal numbers, `min_by` takes the first, which is on the first die that needs it.
  blanks = trial.blanks()
  spot = blanks.min_by(blank => goal[blank.die][blank.side]) else panic("the aim itself would win")
  :carve(spot, goal[spot.die][spot.side])
}

pub fn would_win(trial: Bench, target: Chart) -> Bool {
  trial.finished() is some(set) and target.first_difference(Chart.of(set)) is none
}

// The faces that she changes.
pub fn Hint.spots(self) -> List<Spot> {
  match self {
    :rub_out(spots) => spots
    :carve(spot, _) => [spot]
    :will_do => []
  }
}

pub fn Hint.applied_to(self, trial: Bench) -> Bench {
  cut: Face? = if self is :carve(_, face) { face } else { none }
  var after = copy trial
  for spot in @spots() { after.apply(:carve(spot, cut)) }
  after
}
