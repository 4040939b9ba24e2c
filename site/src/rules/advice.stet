// How the trial dice compare with what's known of the hidden ones.
import ./bench { Bench }
import ./columns { Column }
import ./cup { Clues, Cup }
import ./dice { combinations, roll_alike, shape, ways }
import ./game { Game }

pub type Advice =
  | wrong_combinations(yours: Int, hidden: Int)
  | too_many_ways(total: Int)
  | too_few_ways(total: Int)
  | off_the_chart
  | blanks(count: Int)
  | misses_lowest(total: Int)
  | might_win

// This is given only what the player can see.
pub fn of(trial: Bench, clues: Clues, shown: [Column]) -> Advice {
  spec yours = dice.product(trial.dice.map(die => die.size))
  spec hidden = dice.product(clues.sides)

  // No dice are approved that the number of combinations, or an uncovered bar, rules out.
  claim if result == :might_win {
    yours == hidden
      and every column in shown { column.hidden is none or column.hidden == column.yours }
  }

  // The warning about combinations comes ahead of any other, and counts the blank faces too.
  claim (result is :wrong_combinations(_, _)) == (yours != hidden)
  claim if result is :wrong_combinations(a, b) { a == yours and b == hidden }

  (on_bench, in_cup) = (combinations(trial.sides()), combinations(clues.sides))
  if on_bench != in_cup { return :wrong_combinations(on_bench, in_cup) }

  if shown.first_where(column => column.fit() == :over) is some(column) {
    return :too_many_ways(column.total)
  }

  if shown.first_where(column => column.fit() == :short) is some(column) {
    return :too_few_ways(column.total)
  }

  if combinations(shape(trial.carved())) > shown.sum(column => column.yours) {
    return :off_the_chart
  }

  blanks = trial.blanks().size
  if blanks > 0 { return :blanks(blanks) }

  // The hidden dice's 1s make the lowest total. A twin has to make it too, but may do so without.
  lowest = clues.lowest()
  if shown.any(column => column.total == lowest and column.yours == 0) {
    return :misses_lowest(lowest)
  }

  :might_win
}

// The clues say where the chart begins, and approved dice never go against that.
pub proof fn approved_dice_fit_the_clues(played: Game, trial: Bench) {
  spec given = of(trial, played.clues, columns.of(played, trial.carved()))
  claim if given == :might_win { ways(trial.carved(), played.clues.sides.size) > 0 }

  // The warning names that total, and is given only to dice that can't make it.
  claim if given is :misses_lowest(total) {
    total == played.clues.sides.size and ways(trial.carved(), total) == 0
  }

  dice.ways_are_never_negative(trial.carved(), played.clues.sides.size)
}

// Other hidden dice, with the same clues and the same answers so far, would get the same advice.
pub proof fn advice_keeps_bars_secret(a: Game, b: Game, trial: Bench) {
  require a.clues == b.clues and every total: Int { a.bar(total) == b.bar(total) }

  claim of(trial, a.clues, columns.of(a, trial.carved()))
    == of(trial, b.clues, columns.of(b, trial.carved()))

  columns.covered_bars_stay_secret(a, b, trial.carved())
}

// Dice that would win are always approved, whatever their shape and whatever is uncovered.
pub proof fn winners_are_approved(hiding: Cup, played: Game, trial: Bench) {
  require played.hides(hiding)

  claim if trial.finished() is some(set) and roll_alike(set, hiding.dice) {
    of(trial, played.clues, columns.of(played, trial.carved())) == :might_win
  }

  if trial.finished() is some(set) and roll_alike(set, hiding.dice) {
    // The hidden dice make the lowest total, so a winner does.
    dice.the_ones_make_a_total(hiding.dice)
    prove ways(trial.carved(), played.clues.lowest()) > 0

    // The hidden bars add up to all of the combinations, so none of a winner's is off the chart.
    dice.twins_have_as_many_combinations(set, hiding.dice)
    dice.bars_add_up(
      hiding.dice,
      hiding.top,
      hiding.clues().lowest(),
      hiding.clues().highest() + 1,
      0,
    )

    // So none of the other warnings applies either.
    spec shown = columns.of(played, trial.carved())
    prove shown.map(column => column.yours)
      == played.clues.totals().map(total => ways(hiding.dice, total))
    prove shown.sum(column => column.yours) == dice.product(hiding.dice.map(die => die.size))
    prove combinations(shape(trial.carved())) == shown.sum(column => column.yours)
    prove every column in shown { column.fit() != :over and column.fit() != :short }
    prove trial.blanks().size == 0
  }
}
