// What the player has done with one cup. The game is rebuilt by playing these moves again.
import json { Json }
import ./aim
import ./bench { Bench, Spot }
import ./cup { Cup }
import ./dice { Dice, is_carvable, roll_alike }
import ./game { Game, Miss }
import ./hint
import ./par
import ./rulebook

// A hint has the bench that it was asked about, from which her answer can be worked out again.
pub type Move = ask(Int) | guess(Dice) | hint(Bench) | lift
pub Move is Json

// The bench is none until something has been carved. If a hint was the last thing to change it,
// `marked` has the faces that it changed. `restarts` tells apart games that have the same moves.
pub data Progress {
  moves: List<Move> = [],
  bench: Bench? = none,
  marked: List<Spot> = [],
  restarts: Int = 0,
}

pub Progress is Json

// Whether this is still the game that `earlier` was, with any moves that have been made since. The
// moves count too, since clearing the browser's storage puts `restarts` back to 0.
pub fn Progress.continues(self, earlier: Progress) -> Bool {
  claim result
    == (@restarts == earlier.restarts
      and every at, move in earlier.moves { @moves.get(at) == move })

  @restarts == earlier.restarts
    and earlier.moves.size <= @moves.size
    and @moves[..earlier.moves.size] == earlier.moves
}

// These two follow a yes, and `asked_about` is the game as it stood when the question was put. So
// neither touches a game that was begun since, even one with the same moves.
pub fn Progress.start_over(edit self, asked_about: Progress) {
  claim if (old self).continues(asked_about) {
    self == Progress { restarts: @restarts } and @restarts > old @restarts
  } else {
    identical(self, old self)
  }

  if @continues(asked_about) { self = Progress { restarts: @restarts + 1 } }
}

pub fn Progress.lift(edit self, asked_about: Progress) {
  claim identical(self, Progress { ..old self, moves: @moves })
  claim if (old self).continues(asked_about) {
    counts_as(@moves, old @moves, :lift)
  } else {
    @moves == old @moves
  }

  if @continues(asked_about) { @record(:lift) }
}

// A move that repeats the last one isn't kept, since it would change nothing.
pub fn Progress.record(edit self, take move: Move) {
  claim counts_as(@moves, old @moves, move) and @bench == old @bench and @continues(old self)

  if @moves.last() != move { @moves.push(move) }
}

// It does nothing while any face is blank.
pub fn Progress.guess(edit self, trial: Bench) {
  claim @bench == old @bench and @continues(old self)
  claim if trial.finished() is some(set) {
    trial.shows(set) and counts_as(@moves, old @moves, :guess(set))
  } else {
    @moves == old @moves
  }

  if trial.finished() is some(set) { @record(:guess(set)) }
}

// The move and her change to the bench are made together, so that no save has one without the
// other.
pub fn Progress.ask_for_hint(edit self, hiding: Cup, trial: Bench) {
  claim @continues(old self)
  claim if rulebook.has_hidden_shape(hiding, trial) {
    counts_as(@moves, old @moves, :hint(trial))
  } else {
    identical(self, old self)
  }

  // The bench that's saved wins, or can win by filling its blanks.
  claim if rulebook.needs_hint(hiding, trial) {
    @bench is some(after) and hint.can_win(after, hiding)
  } else {
    @bench == old @bench
  }

  if not aim.is_possible(trial, hiding.clues()) { return }
  @record(:hint(trial))
  given = hint.of(hiding, trial)
  if given == :will_do { return }
  @bench = given.applied_to(trial)
  @marked = given.spots()
}

pub fn Progress.keep_bench(edit self, trial: Bench) {
  claim @moves == old @moves and @bench == trial and @continues(old self)
  claim if old @bench == trial { @marked == old @marked } else { @marked.is_empty() }

  if @bench != trial { @marked.clear() }
  @bench = trial
}

pub spec fn counts_as(kept: [Move], earlier: [Move], move: Move) -> Bool {
  kept == earlier + [move] or (kept == earlier and earlier.last() == move)
}

// What the dice maker had to say to the latest move.
pub type Reply = greeting | count(total: Int, ways: Int) | miss(Miss) | hint(Bench) | win | lifted

pub fn replay(hiding: Cup, moves: [Move]) -> (Game, Reply) {
  claim follows_rulebook(result.0, hiding, moves)
  claim rulebook.is_true_reply(result.1, hiding, moves)

  var played = Game(hiding), reply = Reply.greeting
  for at, move in moves {
    invariant follows_rulebook(played, hiding, moves[..at])
    invariant rulebook.is_true_reply(reply, hiding, moves[..at])

    if played.is_over() { continue }
    match move {
      :ask(total) => {
        played.ask(total)

        // Only a total that's off the chart is still covered, and the dice can't make that.
        reply = :count(total, played.bar(total) else 0)
      }
      // Only a damaged save has such a guess or hint.
      :guess(carved) if not is_carvable(carved) => continue
      :hint(trial) if not aim.is_possible(trial, played.clues) => continue
      :hint(trial) => {
        played.charge_for_hint(trial)
        reply = :hint(trial)
      }
      :guess(carved) => reply = match played.guess(carved) {
        :won => :win
        :missed(miss) => :miss(miss)
      }
      :lift => {
        played.lift()
        reply = :lifted
      }
    }
  }

  (played, reply)
}

pub spec fn follows_rulebook(played: Game, hiding: Cup, moves: [Move]) -> Bool {
  played.hides(hiding)
    and played.is_won() == rulebook.is_won(hiding, moves)
    and played.is_lifted == rulebook.is_lifted(hiding, moves)
    and (if played.winner is some(carved) { moves.has(:guess(carved)) and is_carvable(carved) })
    and played.coins_spent() == rulebook.bill(hiding, moves)
    and played.hinted == rulebook.paid_hints(hiding, moves)
    and every total: Int {
      not hiding.clues().allows(total)
        or played.is_uncovered(total) == rulebook.is_known(hiding, moves, total)
    }
}

// Whatever `record` kept is replayed as all the earlier moves, and then the new one.
pub proof fn no_move_is_lost(hiding: Cup, kept: [Move], earlier: [Move], move: Move) {
  require counts_as(kept, earlier, move)

  claim if replay(hiding, kept) returns (played, reply) {
    follows_rulebook(played, hiding, earlier + [move])
      and rulebook.is_true_reply(reply, hiding, earlier + [move])
  }
}

// The dice are shown only after a winning guess or a lift, and nothing earns a star after a lift.
pub proof fn a_look_earns_nothing(hiding: Cup, moves: [Move], at: Int, par_coins: Int) {
  claim if replay(hiding, moves) returns (played, _) and played.revealed() is not none {
    any move in moves { move == :lift or rulebook.wins(hiding, move) }
  }

  spec gave_up =
    0 <= at < moves.size and moves[at] == :lift and not rulebook.is_won(hiding, moves[..at])
  claim if gave_up and replay(hiding, moves) returns (played, _) {
    played.is_lifted and played.stars(par_coins) == 0
  }

  if gave_up {
    rulebook.the_score_stands_once_it_ends(hiding, moves[..=at], moves[at + 1..])
  }
}

// The whole way from the bench to the verdict. The dice that the bench shows win exactly when they
// roll like the hidden ones, and they're the ones that the ending calls yours.
pub fn the_bench_is_judged(hiding: Cup, so_far: Progress, trial: Bench) -> ProofOnly<Bool> {
  claim result

  set = trial.finished() else return proof_only(true)
  var after = copy so_far
  after.guess(trial)
  (played, _) = replay(hiding, after.moves)
  proof_only(
    rulebook.is_over(hiding, so_far.moves)
      or (trial.shows(set)
        and played.winner == if roll_alike(set, hiding.dice) { some(set) } else { none })
  )
}

fn Progress.is_untouched(self) -> Bool { @moves.is_empty() and @bench is none }

// Unlike `standing`, this doesn't work out par, so it's quick enough to ask of every saved game.
pub fn Progress.is_unfinished(self, hiding: Cup) -> Bool {
  claim result == ((@moves.size > 0 or @bench is not none) and not rulebook.is_over(hiding, @moves))

  not @is_untouched() and not replay(hiding, @moves).0.is_over()
}

pub type Standing = untouched | begun | lifted | solved(stars: Int)

pub fn Progress.standing(self, hiding: Cup) -> Standing {
  claim (result is :solved(_)) == rulebook.is_won(hiding, @moves)
  claim (result == :lifted) == rulebook.is_lifted(hiding, @moves)
  claim (result == :untouched) == (@moves.is_empty() and @bench is none)
  claim if result is :solved(stars) { stars == replay(hiding, @moves).0.stars(par.of(hiding)) }

  if @is_untouched() { return :untouched }
  (played, _) = replay(hiding, @moves)
  if played.is_lifted { return :lifted }
  if played.is_won() { :solved(played.stars(par.of(hiding))) } else { :begun }
}
