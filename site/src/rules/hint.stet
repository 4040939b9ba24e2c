// What the dice maker does to the bench when she's asked for a hint.
import ./aim
import ./bench { Bench, Spot }
import ./chart { Chart }
import ./cup { Cup }
import ./dice { Dice, Face, roll_alike }

pub type Hint = rub_out(List<Spot>) | carve(Spot, Face) | will_do

pub fn of(hiding: Cup, trial: Bench) -> Hint {
  require aim.is_possible(trial, hiding.clues())

  // She approves all dice that would win, and no others.
  claim (result == :will_do) == (trial.finished() is some(set) and roll_alike(set, hiding.dice))

  // After any hint, the bench wins or can win by filling its blanks.
  claim can_win(result.applied_to(trial), hiding)
  claim if aim.is_on_course(hiding, trial) { result is not :rub_out(_) }

  if would_win(trial, Chart.of(hiding.dice)) { return :will_do }
  goal = aim.choose(hiding, trial)
  wrong = aim.misfits(trial, goal)
  if not wrong.is_empty() {
    prove Hint.rub_out(wrong).applied_to(trial).can_become(goal)
    return :rub_out(wrong)
  }

  // Of equal numbers, `min_by` takes the first, which is on the first die that needs it.
  blanks = trial.blanks()
  spot = blanks.min_by(blank => goal[blank.die][blank.side]) else panic("the aim itself would win")
  cut = Hint.carve(spot, goal[spot.die][spot.side])
  prove cut.applied_to(trial).can_become(goal)
  cut
}

pub spec fn can_win(trial: Bench, hiding: Cup) -> Bool {
  any set: Dice { trial.can_become(set) and roll_alike(set, hiding.dice) }
}

pub fn would_win(trial: Bench, target: Chart) -> Bool {
  trial.finished() is some(set) and target.is_made_by(set)
}

// "Those dice will do" holds only for the bench that she saw. Her other hints tell what she did,
// which stays true.
pub fn Hint.is_outdated(self, seen: Bench, trial: Bench) -> Bool {
  claim result == (self == :will_do and seen.dice != trial.dice)

  self == :will_do and seen != trial
}

// Nobody loses coins by believing her.
pub proof fn her_approval_can_be_believed(hiding: Cup, seen: Bench, trial: Bench) {
  require aim.is_possible(seen, hiding.clues())

  claim if of(hiding, seen) returns given
      and given == :will_do
      and not given.is_outdated(seen, trial) {
    trial.finished() is some(set) and roll_alike(set, hiding.dice)
  }
}

// The faces that she changes.
pub fn Hint.spots(self) -> List<Spot> {
  match self {
    :rub_out(spots) => spots
    :carve(spot, _) => [spot]
    :will_do => []
  }
}

pub fn Hint.applied_to(self, trial: Bench) -> Bench {
  claim result.sides() == trial.sides()
  claim every die, faces in result.dice {
    every side, face in faces {
      face
        == if not @spots().has(Spot { die, side }) {
          trial.dice[die][side]
        } else if self is :carve(_, number) {
          some(number)
        } else {
          none
        }
    }
  }

  cut: Face? = if self is :carve(_, face) { face } else { none }
  var after = copy trial
  spots = @spots()
  for done, spot in spots {
    invariant every die, faces in after.dice {
      every side, face in faces {
        face == if spots[..done].has(Spot { die, side }) { cut } else { trial.dice[die][side] }
      }
    }

    after.apply(:carve(spot, cut))
  }

  after
}
