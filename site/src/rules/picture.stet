// The little chart on a cup's card. It shows no more than the big one does.
import ./cup { Cup }
import ./dice { ways }
import ./progress { Move }
import ./rulebook

// There's a count for each total from `lowest` up, which is none while its bar is covered.
// `tallest` is the count that fills the picture's height.
pub data Picture { lowest: Int, counts: List<Int?>, tallest: Int }

pub fn of(hiding: Cup, moves: [Move]) -> Picture? {
  spec clues = hiding.clues()
  claim (result is not none)
    == (rulebook.bill(hiding, moves) > 0 or rulebook.is_over(hiding, moves))
  claim if result is some(drawn) {
    drawn.lowest == clues.lowest() and drawn.counts.size == clues.highest() - clues.lowest() + 1
  }

  // A bar is there exactly when the player has uncovered it, and is the exact count.
  claim if result is some(drawn) {
    every place, count in drawn.counts {
      if rulebook.is_known(hiding, moves, drawn.lowest + place) {
        count is some(shown) and shown == ways(hiding.dice, drawn.lowest + place)
      } else {
        count is none
      }
    }
  }

  // The scale goes by the tallest bar that's in sight.
  claim if result is some(drawn) {
    drawn.counts.all(count => (count else 0) <= drawn.tallest)
      and (drawn.tallest == 0 or drawn.counts.has(drawn.tallest))
  }

  (played, _) = progress.replay(hiding, moves)
  if played.coins_spent() == 0 and not played.is_over() { return none }
  counts = played.clues.totals().map(total => played.bar(total))
  tallest = counts.map(count => count else 0).max() else 0
  Picture { lowest: played.clues.lowest(), counts, tallest }
}

// A card can't give a covered bar away, even by its scale: other hidden dice with the same answers
// so far would have the same picture.
pub proof fn a_card_keeps_the_secret(a: Cup, b: Cup, moves: [Move]) {
  require a.clues() == b.clues()
  require every total: Int {
    rulebook.is_known(a, moves, total) == rulebook.is_known(b, moves, total)
      and if rulebook.is_known(a, moves, total) { ways(a.dice, total) == ways(b.dice, total) }
  }

  claim if of(a, moves) returns some(first) and of(b, moves) returns some(second) {
    first == second
  }
}
