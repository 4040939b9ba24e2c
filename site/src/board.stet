// What's on the board: the chart, and what the dice maker says above it.
import ./carving
import ./ending_cards
import ./play
import ./rules/columns
import ./rules/hint

// The dice whose chart lies on top of the hidden one.
pub live overlaid = ending_cards.current_dice else carving.trial.carved()
pub live chart = columns.of(play.game, @overlaid)

// The total that was last pointed at.
pub var spotlight: Int? = none

task start_afresh {
  restart on play.stage

  @spotlight = none
}

pub fn point_at(total: Int) { @spotlight = total }

pub fn ask(total: Int) {
  point_at(total)
  play.ask(total)
}

live answered = if play.reply is :hint(asked) {
  some((asked, hint.of(play.puzzle.cup, asked)))
} else {
  none
}

// The hint that she has just given, for as long as the bench is as she left it.
pub live fresh_hint = if @answered is some((asked, given))
    and given.applied_to(asked) == carving.trial {
  some(given)
} else {
  none
}

pub live is_hint_outdated =
  @answered is some((asked, given)) and given.is_outdated(asked, carving.trial)
