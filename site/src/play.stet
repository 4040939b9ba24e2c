// The state of the table, and everything that the player can do to it.
import extra/undo
import ./address
import ./rules/aim
import ./rules/bench { Bench, Edit, Spot }
import ./rules/columns
import ./rules/dice { Face }
import ./rules/family
import ./rules/hint
import ./rules/par
import ./rules/progress { Progress }
import ./saved

var history = undo.History<Bench>.new()

// The bench as this tab last left it.
var own_bench: Bench? = none

var picked: Spot? = none
var picked_relative: Int? = none

// The total that was last pointed at.
pub var spotlight: Int? = none

pub live puzzle = address.id.puzzle()
pub live par_coins = par.of(@puzzle.cup)

pub live so_far = saved.progress_of(address.id)
live replayed = progress.replay(@puzzle.cup, @so_far.moves)
pub live game = @replayed.0
pub live reply = @replayed.1

pub live blank_bench = Bench(@game.clues.sides)
pub live trial = @so_far.bench else @blank_bench
pub live can_guess = @trial.finished() is not none
pub live can_hint = aim.is_possible(@trial, @game.clues)
pub live can_undo = @history.can_undo()
pub live marked = @so_far.marked

// The hint that she has just given, for as long as the bench is as she left it.
live answered = if @reply is :hint(asked) {
  some((asked, hint.of(@puzzle.cup, asked)))
} else {
  none
}

pub live fresh_hint = if @answered is some((asked, given)) and given.applied_to(asked) == @trial {
  some(given)
} else {
  none
}

pub live is_hint_outdated = @answered is some((asked, given)) and given.is_outdated(asked, @trial)

// The face that the next cut goes on. The one that was picked may since have been taken off.
pub live spot = if @picked is some(picked) and @trial.has(picked) {
  picked
} else {
  @trial.blanks().first() else Spot { die: 0, side: 0 }
}

// The ending's sets, and which of them is laid on the chart. A lifted game has no "Your twin".
pub live relatives = if @game.revealed() is some(hidden) {
  family.of(@puzzle.cup, @game.winner else hidden)
} else {
  []
}

pub live examined = @picked_relative else @relatives.find_where(it => it.role == :yours) else 0

// The dice whose chart lies on top of the hidden one.
pub live overlaid = @relatives.get(@examined)?.dice else @trial.carved()
pub live chart = columns.of(@game, @overlaid)

// This changes whenever one game takes another's place. A view that has it as its key starts
// afresh then, and so withdraws its question.
pub var game_key = 0
var last_seen = Progress {}

// A tab that has slept sees only the latest save, and not the ending that came and went meanwhile.
task notice_new_game {
  restart on @so_far

  if not @so_far.continues(@last_seen) { @game_key += 1 }
  @last_seen = @so_far
}

// Another tab can end the game too, or start it over.
task tidy_table {
  restart on address.id, @game_key, @game.winner, @game.is_lifted

  @history.clear()
  @picked = none
  @picked_relative = none
  @spotlight = none
}

// Undo must never wipe out what another tab has carved.
task forget_history {
  restart on @trial

  if @own_bench != @trial { @history.clear() }
}

pub fn start_over(asked_about: Progress) {
  saved.erase(address.id, asked_about)
  Window.focus("cup-title")
}

pub fn point_at(total: Int) { @spotlight = total }
pub fn pick(face: Spot) { @picked = face }
pub fn examine(relative: Int) { @picked_relative = relative }

pub fn ask(total: Int) {
  point_at(total)
  if not @game.is_over() { saved.ask(address.id, total) }
}

pub fn guess() { saved.guess(address.id, @trial) }

pub fn lift(asked_about: Progress) { saved.lift(address.id, asked_about) }

pub fn ask_for_hint() {
  before = copy @trial
  saved.ask_for_hint(address.id, before)
  if @trial == before { return }
  @history.record(before)
  @own_bench = @trial
  @picked = none
}

pub fn edit_bench(change: Edit) {
  var after = @trial
  @history.change(edit after, it => it.apply(change))
  keep_bench(after)
  if change is not :carve(_, _) { @picked = none }
}

pub fn undo_edit() {
  var before = @trial
  @history.undo(edit before)
  keep_bench(before)
  @picked = none
}

fn keep_bench(take edited: Bench) {
  @own_bench = edited
  saved.keep_bench(address.id, edited)
}

// It moves on to the next blank face, so that a whole set can be carved without stopping.
pub fn carve(face: Face) {
  here = @spot
  edit_bench(:carve(here, face))
  pick(@trial.blank_after(here) else here)
}

pub fn nudge(step: Int) {
  face = Face.of((@trial.at(@spot) else 0) + step) else return
  pick(@spot)
  edit_bench(:carve(@spot, face))
}

pub fn erase() { edit_bench(:carve(@spot, none)) }
