// The state of the table, and everything that the player can do to it.
import ./address
import ./carving
import ./rules/bench { Bench }
import ./rules/columns
import ./rules/family
import ./rules/hint
import ./rules/par
import ./rules/progress { Progress }
import ./saved

var picked_relative: Int? = none

// The total that was last pointed at.
pub var spotlight: Int? = none

pub live puzzle = address.id.puzzle()
pub live par_coins = par.of(@puzzle.cup)

pub live so_far = saved.progress_of(address.id)
live replayed = progress.replay(@puzzle.cup, @so_far.moves)
pub live game = @replayed.0
pub live reply = @replayed.1

// The hint that she has just given, for as long as the bench is as she left it.
live answered = if @reply is :hint(asked) {
  some((asked, hint.of(@puzzle.cup, asked)))
} else {
  none
}

pub live fresh_hint = if @answered is some((asked, given))
    and given.applied_to(asked) == carving.trial {
  some(given)
} else {
  none
}

pub live is_hint_outdated =
  @answered is some((asked, given)) and given.is_outdated(asked, carving.trial)

// The ending's sets, and which of them is laid on the chart. A lifted game has no "Your twin".
pub live relatives = if @game.revealed() is some(hidden) {
  family.of(@puzzle.cup, @game.winner else hidden)
} else {
  []
}

pub live examined = @picked_relative else @relatives.find_where(it => it.role == :yours) else 0

// The dice whose chart lies on top of the hidden one.
pub live overlaid = @relatives.get(@examined)?.dice else carving.trial.carved()
pub live chart = columns.of(@game, @overlaid)

// This changes whenever one game takes another's place. A view that has it as its key starts
// afresh then, and so withdraws its question.
pub var game_key = 0
var last_seen = Progress {}

// A tab that has slept sees only the latest save, and not the ending that came and went meanwhile.
task notice_new_game {
  restart on @so_far

  if not @so_far.continues(@last_seen) { @game_key += 1 }
  @last_seen = @so_far
}

// This changes when another cup opens, and when the game ends or is started over, here or in
// another tab. Whatever this tab has picked or could undo lasts only until then.
pub live stage = (address.id, @game_key, @game.is_over())

task tidy_table {
  restart on @stage

  @picked_relative = none
  @spotlight = none
}

pub fn start_over(asked_about: Progress) {
  saved.erase(address.id, asked_about)
  Window.focus("cup-title")
}

pub fn point_at(total: Int) { @spotlight = total }
pub fn examine(relative: Int) { @picked_relative = relative }

pub fn ask(total: Int) {
  point_at(total)
  if not @game.is_over() { saved.ask(address.id, total) }
}

pub fn guess(trial: Bench) { saved.guess(address.id, trial) }

pub fn lift(asked_about: Progress) { saved.lift(address.id, asked_about) }
