// The sets of dice that the ending shows, and which of them is laid on the chart.
import ./play
import ./rules/family

pub live all = if play.game.is_over() { family.of(play.puzzle.cup, play.game.winner) } else { [] }
pub live found_twin = @all.any(it => it.role == :yours)

var picked: Int? = none
pub live current = @picked else @all.find_where(it => it.role == :yours) else 0
pub live current_dice = @all.get(@current)?.dice

task start_afresh {
  restart on play.stage

  @picked = none
}

pub fn pick(card: Int) { @picked = card }
