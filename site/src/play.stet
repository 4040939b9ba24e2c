// The state of the table, and everything that the player can do to it.
import ./rules/columns
import ./rules/cup_id { CupId }
import ./rules/progress { Move }

pub var id = CupId.shelved(1)
var moves: List<Move> = []

// The total that was last pointed at.
pub var spotlight: Int? = none

pub live puzzle = @id.puzzle()
live replayed = progress.replay(@puzzle.cup, @moves)
pub live game = @replayed.0
pub live reply = @replayed.1
pub live chart = columns.of(@game, [])

pub fn point_at(total: Int) { @spotlight = total }

pub fn ask(total: Int) {
  point_at(total)
  @moves.push(:ask(total))
}
