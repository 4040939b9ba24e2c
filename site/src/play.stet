// The state of the table, and everything that the player can do to it.
import extra/undo
import ./rules/bench { Bench, Edit, Spot }
import ./rules/columns
import ./rules/cup_id { CupId }
import ./rules/dice { Face }
import ./rules/family
import ./rules/par
import ./rules/progress { Move }

pub var id = CupId.shelved(1)
var moves: List<Move> = []
var edited: Bench? = none
var history = undo.History<Bench>.new()
var picked: Spot? = none

// The total that was last pointed at.
pub var spotlight: Int? = none

// Which of the ending's sets is laid on the chart.
pub var examined = 0

pub live puzzle = @id.puzzle()
pub live par_coins = par.of(@puzzle.cup)
live replayed = progress.replay(@puzzle.cup, @moves)
pub live game = @replayed.0
pub live reply = @replayed.1
pub live blank_bench = Bench(@game.clues.sides)
pub live trial = @edited else @blank_bench
pub live relatives = if @game.winner is some(winner) { family.of(@puzzle.cup, winner) } else { [] }

// The dice whose chart lies on top of the hidden one.
pub live overlaid = @relatives.get(@examined)?.dice else @trial.carved()
pub live chart = columns.of(@game, @overlaid)
pub live can_guess = @trial.blanks().is_empty()
pub live can_undo = @history.can_undo()

// The face that the next cut goes on. The one that was picked may since have been taken off.
pub live spot = if @picked is some(picked) and @trial.has(picked) {
  picked
} else {
  @trial.blanks().first() else Spot { die: 0, side: 0 }
}

pub fn point_at(total: Int) { @spotlight = total }

pub fn ask(total: Int) {
  point_at(total)
  @moves.push(:ask(total))
}

pub fn guess() {
  @moves.push(:guess(@trial.carved()))
  @examined = @relatives.find_where(member => member.role == :yours) else 0
}

pub fn examine(relative: Int) { @examined = relative }

pub fn pick(face: Spot) { @picked = face }

pub fn edit_bench(change: Edit) {
  var after = @trial
  @history.change(edit after, it => it.apply(change))
  @edited = after
  if change is not :carve(_, _) { @picked = none }
}

pub fn undo_edit() {
  var before = @trial
  @history.undo(edit before)
  @edited = before
  @picked = none
}

// It moves on to the next blank face, so that a whole set can be carved without stopping.
pub fn carve(face: Face) {
  here = @spot
  edit_bench(:carve(here, face))
  pick(@trial.blank_after(here) else here)
}

pub fn nudge(step: Int) {
  face = Face.of((@trial.at(@spot) else 0) + step) else return
  pick(@spot)
  edit_bench(:carve(@spot, face))
}

pub fn erase() { edit_bench(:carve(@spot, none)) }
