// What the player has done with one cup. The game is rebuilt by playing these moves again.
import json { Json }
import ./bench { Bench }
import ./cup { Cup }
import ./dice { Dice }
import ./game { Game, Miss }
import ./par

pub type Move = ask(Int) | guess(Dice)
pub Move is Json

// The bench is none until something has been carved.
pub data Progress { moves: List<Move> = [], bench: Bench? = none }
pub Progress is Json

pub fn Progress.record(edit self, take move: Move) {
  if @moves.last() != move { @moves.push(move) }
}

// What the dice maker had to say to the latest move.
pub type Reply = greeting | count(total: Int, ways: Int) | miss(Miss) | win

pub fn replay(hiding: Cup, moves: [Move]) -> (Game, Reply) {
  var played = Game(hiding), reply = Reply.greeting
  for move in moves {
    if played.is_won() { break }
    match move {
      :ask(total) => {
        played.ask(total)

        // Only a total that's off the chart is still covered, and the dice can't make that.
        reply = :count(total, played.bar(total) else 0)
      }
      :guess(carved) => reply = match played.guess(carved) {
        :won => :win
        :missed(miss) => :miss(miss)
      }
    }
  }

  (played, reply)
}

pub type Standing = untouched | begun | solved(stars: Int)

pub fn Progress.standing(self, hiding: Cup) -> Standing {
  if self == Progress {} { return :untouched }
  (played, _) = replay(hiding, @moves)
  if played.is_won() { :solved(par.stars(played.coins_spent(), par.of(hiding))) } else { :begun }
}
