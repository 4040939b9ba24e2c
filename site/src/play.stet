// The game on the open cup, and the moves that can be made in it.
import ./address
import ./rules/bench { Bench }
import ./rules/par
import ./rules/progress { Progress }
import ./saved

pub live puzzle = address.id.puzzle()
pub live par_coins = par.of(@puzzle.cup)

pub live so_far = saved.progress_of(address.id)
live replayed = progress.replay(@puzzle.cup, @so_far.moves)
pub live game = @replayed.0
pub live reply = @replayed.1

// This changes whenever one game takes another's place.
pub var game_key = 0
var last_seen = Progress {}

// A tab that has slept sees only the latest save, and not the ending that came and went meanwhile.
task watch_for_another_game {
  restart on @so_far

  if not @so_far.continues(@last_seen) { @game_key += 1 }
  @last_seen = @so_far
}

// This changes when another cup opens, and when the game ends or is started over, here or in
// another tab. Whatever this tab has picked or could undo lasts only until then.
pub live stage = (address.id, @game_key, @game.is_over())

pub fn ask(total: Int) {
  if not @game.is_over() { saved.ask(address.id, total) }
}

pub fn guess(trial: Bench) { saved.guess(address.id, trial) }

pub fn lift(asked_about: Progress) { saved.lift(address.id, asked_about) }

pub fn start_over(asked_about: Progress) {
  saved.start_over(address.id, asked_about)
  Window.focus("cup-title")
}
