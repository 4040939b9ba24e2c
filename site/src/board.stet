// What's on the board: the chart, and what the dice maker says above it.
import ./carving
import ./ending_cards
import ./play
import ./rules/columns
import ./rules/remark

// The dice whose chart lies on top of the hidden one.
pub live overlaid = ending_cards.current_dice else carving.trial.carved()
pub live chart = columns.of(play.game, @overlaid)

// The total that was last pointed at.
pub var spotlight: Int? = none

task start_afresh {
  restart on play.stage

  @spotlight = none
}

pub fn point_at(total: Int) { @spotlight = total }

pub fn ask(total: Int) {
  point_at(total)
  play.ask(total)
}

// This doesn't depend on the bench, so carving never has her search for a hint again.
pub live said = remark.of(play.puzzle.cup, play.reply, ending_cards.found_twin)

// The hint that she has just given, for as long as the bench is as she left it.
pub live fresh_hint = if @said is :hint(seen, given) and given.applied_to(seen) == carving.trial {
  some(given)
} else {
  none
}
