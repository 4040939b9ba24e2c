import random
import ./bench { TrialDie }
import ./benches { bench_of, bench_text, parse_bench }
import ./dice { Dice, Die, shape }
import ./every_set { every_set, real_cups, rolls }
import ./shelf
import ./twins

fn hinted(cup: Int, before: Str) -> Text {
  trial = parse_bench(before)
  bench_text(of(shelf.puzzles[cup - 1].cup, trial).applied_to(trial))
}

test hinted {
  // The lowest number comes first, whichever die needs it.
  1, "1 _ / 1 _ _"                 => "1 _ / 1 2 _"
  1, "1 _ / 1 2 _"                 => "1 3 / 1 2 _"
  1, "1 3 / 1 2 4"                 => "1 3 / 1 2 4"
  1, "_ _ / _ _ _"                 => "1 _ / _ _ _"
  1, "1 _ _ / 1 _"                 => "1 2 _ / 1 _"
  1, "_ 1 / _ 4 1"                 => "_ 1 / 2 4 1"
  // Twins count, even above the clues' limit.
  4, "1 2 3 4 / 1 2 3 _"           => "1 2 3 4 / 1 2 3 4"
  11, "1 2 2 4 5 5 / 1 5 7 9 11 _" => "1 2 2 4 5 5 / 1 5 7 9 11 15"
  // Of equal faces, the leftmost stay.
  5, "1 2 4 8 / 1 4 4 4"           => "1 2 _ 8 / 1 4 4 _"
  5, "8 4 2 1 / 1 4 4 4"           => "8 _ 2 1 / 1 4 4 _"
  5, "8 _ 2 1 / 1 4 4 _"           => "8 6 2 1 / 1 4 4 _"
  // In a tie, the lower aim is taken.
  2, "1 2 4 / 1 _ _"               => "1 2 _ / 1 _ _"
  2, "1 _ _ / 1 2 4"               => "1 _ _ / 1 _ 4"
  7, "24 24 24 / 24 24 / 24 24 24" => "_ _ _ / _ _ / _ _ _"
}

// The rest is a model of README.md's rules for a hint. It finds its aims by brute force.
fn every_aim(hiding: Cup, sides: [Int], top: Face) -> List<Dice> {
  totals = rolls(hiding.dice)
  every_set(sides, top).filter(set => rolls(set) == totals)
}

fn kept(die: TrialDie, goal: Die) -> TrialDie {
  List.filled_by(die.size, side => {
    copies = die[..=side].count(face => face == die[side])
    if copies <= goal.count(face => face == die[side]) { die[side] } else { none }
  })
}

fn keep_all(set: [TrialDie], goal: Dice) -> List<TrialDie> {
  List.filled_by(set.size, i => kept(set[i], goal[i]))
}

fn model(set: List<TrialDie>, aims: [Dice]) -> List<TrialDie> {
  ranked = aims.sorted_by(
    goal => (
      -keep_all(set, goal).sum(die => die.count(face => face is not none)),
      goal.flat_map(die => die.sorted()),
    )
  )

  var after = keep_all(set, ranked[0])
  if after != set { return after }
  for number in 1..=24 {
    for i, die in set {
      if die.count(face => face == number) == ranked[0][i].count(face => face == number) {
        continue
      }

      after[i][die.find(none) else panic("it needs a face")] = Face(number)
      return after
    }
  }

  after
}

// Takes hints until the dice will do, and compares each with the model's.
fn follow_hints(hiding: Cup, start: Bench, aims: [Dice]) {
  var trial = copy start
  for _ in 0..=start.spots().size + 1 {
    given = of(hiding, trial)
    after = given.applied_to(trial)
    expect after.dice == model(trial.dice, aims)
    expect given.spots() == trial.spots().filter(spot => after.at(spot) != trial.at(spot))
    expect can_win(after, aims)
    expect (given is :rub_out(_)) == not can_win(trial, aims)
    if given == :will_do { break }
    trial = after
  }

  expect rolls(trial.carved()) == rolls(hiding.dice)
}

fn can_win(trial: Bench, aims: [Dice]) -> Bool {
  aims.any(goal => keep_all(trial.dice, goal) == trial.dice)
}

// Half of the faces come from one of the aims, so that several aims are close.
fn scribble(edit rng: random.Rng, aims: [Dice]) -> Bench {
  var set = List<TrialDie>()
  for faces in aims[rng.below(aims.size)] {
    var die: TrialDie = []
    for face in faces {
      die.push(match rng.below(4) {
        0 => none
        1 => Face(1 + rng.below(9))
        else => face
      })
    }

    rng.shuffle(edit die)
    set.push(die)
  }

  bench_of(set)
}

test "hints agree with the model from any bench, with its dice in any order" {
  set_time_limit(120s)

  // No aim's face is above `top`, which goes with the other dice's 1s to make the highest total.
  (hidden, sides, top): (Dice, List<Int>, Face) = each(
    ([[1, 3], [1, 2, 4]], [3, 2], 6),
    ([[1, 2, 2], [1, 4, 4]], [3, 3], 5),
    ([[1, 2, 2, 3], [1, 3, 3, 5]], [4, 4], 7),
    ([[1, 2, 3, 4], [1, 2, 2, 3, 3, 4]], [6, 4], 7),
    ([[1, 2], [1, 2], [1, 3]], [2, 2, 2], 5),
    ([[1, 2], [1, 3], [1, 2, 2, 3]], [2, 4, 2], 6),
    ([[1, 2], [1, 2, 3], [1, 1, 2, 3]], [4, 2, 3], 6),
  )

  hiding = Cup { dice: hidden, top: 5 }
  aims = every_aim(hiding, sides, top)
  var rng = random.new(sides.sum())
  for _ in 0..60 { follow_hints(hiding, scribble(edit rng, aims), aims) }
}

test "hints alone solve every real cup from a fresh bench, and rub nothing out" {
  set_time_limit(120s)
  for hiding in real_cups() {
    var trial = Bench(shape(hiding.dice).reversed())
    for _ in trial.blanks() {
      given = of(hiding, trial)
      expect given is :carve(_, _)
      trial = given.applied_to(trial)
    }

    expect of(hiding, trial) == :will_do and rolls(trial.carved()) == rolls(hiding.dice)
  }
}

test "a real cup's twin that lacks one face is finished, and never rubbed out" {
  set_time_limit(120s)
  for hiding in real_cups() {
    for twin in twins.find(hiding) {
      if shape(twin).sorted() != shape(hiding.dice).sorted() { continue }
      var trial = bench_of(twin.reversed().map(die => die.reversed().map(face => some(face))))
      trial.apply(:carve(Spot { die: 0, side: 0 }, none))
      expect rolls(of(hiding, trial).applied_to(trial).carved()) == rolls(hiding.dice)
    }
  }
}
