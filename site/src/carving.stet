// The dice on the bench, the face that the next cut goes on, and Undo.
import extra/undo
import ./address
import ./play
import ./rules/aim
import ./rules/bench { Bench, Edit, Spot }
import ./rules/dice { Face }
import ./saved

pub live blank_bench = Bench(play.game.clues.sides)
pub live trial = play.so_far.bench else @blank_bench
pub live marked = play.so_far.marked
pub live can_guess = @trial.finished() is not none
pub live can_hint = aim.is_possible(@trial, play.game.clues)

// The bench is saved, and so every tab has it. These three are this tab's alone.
var history = undo.History<Bench>.new()
var bench_as_left: Bench? = none
var picked: Spot? = none

pub live can_undo = @history.can_undo()

// The face that the next cut goes on. The one that was picked may since have been taken off.
pub live spot = if @picked is some(picked) and @trial.has(picked) {
  picked
} else {
  @trial.blanks().first() else Spot { die: 0, side: 0 }
}

task start_afresh {
  restart on play.stage

  @history.clear()
  @picked = none
}

// Undo must never wipe out what another tab has carved.
task forget_history {
  restart on @trial

  if @trial != @bench_as_left { @history.clear() }
}

type Change = by_hand(Edit) | by_hint | by_undo

// Every change that this tab makes to the bench comes through here.
fn change_bench(change: Change) {
  before = copy @trial
  var after = copy before
  match change {
    :by_hand(step) => {
      after.apply(step)
      saved.keep_bench(address.id, after)
    }
    :by_hint => saved.ask_for_hint(address.id, before)
    :by_undo => {
      @history.undo(edit after)
      saved.keep_bench(address.id, after)
    }
  }

  if @trial == before { return }
  @bench_as_left = @trial
  if change != :by_undo { @history.record(before) }

  // After anything but a cut, carving goes on from the first blank face.
  if change is not :by_hand(:carve(_, _)) { @picked = none }
}

pub fn edit_bench(step: Edit) { change_bench(:by_hand(step)) }
pub fn ask_for_hint() { change_bench(:by_hint) }
pub fn undo_change() { change_bench(:by_undo) }

pub fn pick(face: Spot) { @picked = face }

// It moves on to the next blank face, so that a whole set can be carved without stopping.
pub fn carve(face: Face) {
  here = @spot
  edit_bench(:carve(here, face))
  pick(@trial.blank_after(here) else here)
}

pub fn nudge(step: Int) {
  face = Face.of((@trial.at(@spot) else 0) + step) else return
  pick(@spot)
  edit_bench(:carve(@spot, face))
}

pub fn erase_face() { edit_bench(:carve(@spot, none)) }
