// What the player has done with one cup. The game is rebuilt by playing these moves again.
import json { Json }
import ./bench { Bench }
import ./cup { Cup }
import ./dice { Dice }
import ./game { Game, Miss }
import ./par
import ./rulebook

pub type Move = ask(Int) | guess(Dice)
pub Move is Json

// The bench is none until something has been carved.
pub data Progress { moves: List<Move> = [], bench: Bench? = none }
pub Progress is Json

pub fn Progress.record(edit self, take move: Move) {
  if @moves.last() != move { @moves.push(move) }
}

// What the dice maker had to say to the latest move.
pub type Reply = greeting | count(total: Int, ways: Int) | miss(Miss) | win

pub fn replay(hiding: Cup, moves: [Move]) -> (Game, Reply) {
  claim follows_rulebook(result.0, hiding, moves)
  claim rulebook.is_true_reply(result.1, hiding, moves)

  var played = Game(hiding), reply = Reply.greeting
  for at, move in moves {
    invariant follows_rulebook(played, hiding, moves[..at])
    invariant rulebook.is_true_reply(reply, hiding, moves[..at])

    if played.is_won() { continue }
    match move {
      :ask(total) => {
        played.ask(total)

        // Only a total that's off the chart is still covered, and the dice can't make that.
        reply = :count(total, played.bar(total) else 0)
      }
      :guess(carved) => reply = match played.guess(carved) {
        :won => :win
        :missed(miss) => :miss(miss)
      }
    }
  }

  (played, reply)
}

pub spec fn follows_rulebook(played: Game, hiding: Cup, moves: [Move]) -> Bool {
  played.hides(hiding)
    and played.is_won() == rulebook.is_won(hiding, moves)
    and (if played.winner is some(carved) { moves.has(:guess(carved)) })
    and played.coins_spent() == rulebook.bill(hiding, moves)
    and every total: Int {
      not hiding.clues().allows(total)
        or played.is_uncovered(total) == rulebook.is_known(hiding, moves, total)
    }
}

pub type Standing = untouched | begun | solved(stars: Int)

pub fn Progress.standing(self, hiding: Cup) -> Standing {
  claim (result is :solved(_)) == rulebook.is_won(hiding, @moves)
  claim (result == :untouched) == (@moves.is_empty() and @bench is none)
  claim if result is :solved(stars) {
    stars == par.stars(replay(hiding, @moves).0.coins_spent(), par.of(hiding))
  }

  if self == Progress {} { return :untouched }
  (played, _) = replay(hiding, @moves)
  if played.is_won() { :solved(par.stars(played.coins_spent(), par.of(hiding))) } else { :begun }
}
