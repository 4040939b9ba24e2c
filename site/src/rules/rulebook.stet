// What a list of moves comes to, said as plainly as possible and without a Game. The page never
// runs this. `progress.replay` is proved to agree with it.
import ./bench { Bench, are_alike }
import ./cup { Cup }
import ./dice { Die, is_carvable, roll_alike, ways }
import ./progress { Move, Reply }

pub spec fn wins(hiding: Cup, move: Move) -> Bool {
  move is :guess(carved) and is_carvable(carved) and roll_alike(carved, hiding.dice)
}

pub spec fn is_over(hiding: Cup, moves: [Move]) -> Bool {
  any move in moves { move == :lift or wins(hiding, move) }
}

// Whichever comes first, a winning guess or lifting the cup, is how the game ended.
pub spec fn is_won(hiding: Cup, moves: [Move]) -> Bool {
  claim if result {
    any move in moves { wins(hiding, move) }
  }

  last = moves.last() else return false
  earlier = moves[..moves.size - 1]
  if is_over(hiding, earlier) { is_won(hiding, earlier) } else { wins(hiding, last) }
}

pub spec fn is_lifted(hiding: Cup, moves: [Move]) -> Bool {
  is_over(hiding, moves) and not is_won(hiding, moves)
}

pub spec fn agree_below(a: [Die], b: [Die], total: Int) -> Bool {
  every lower: Int { lower >= total or ways(a, lower) == ways(b, lower) }
}

// A question tells of its own bar, and a guess of each bar that has no disagreement below it.
pub spec fn tells(hiding: Cup, move: Move, total: Int) -> Bool {
  match move {
    :ask(asked) => asked == total
    :guess(carved) => is_carvable(carved) and agree_below(carved, hiding.dice, total)
    :hint(_) => false
    :lift => true
  }
}

pub spec fn is_known(hiding: Cup, moves: [Move], total: Int) -> Bool {
  any move in moves { tells(hiding, move, total) }
}

pub spec fn is_news(hiding: Cup, earlier: [Move], move: Move) -> Bool {
  any total in hiding.clues().lowest()..=hiding.clues().highest() {
    tells(hiding, move, total) and not is_known(hiding, earlier, total)
  }
}

// What a question or a guess costs.
pub spec fn price(hiding: Cup, earlier: [Move], move: Move) -> Int {
  if move == :lift or wins(hiding, move) or not is_news(hiding, earlier, move) { return 0 }
  if move is :ask(_) { 1 } else { 2 }
}

pub spec fn bill_for_bars(hiding: Cup, moves: [Move]) -> Int {
  last = moves.last() else return 0
  earlier = moves[..moves.size - 1]
  bill_for_bars(hiding, earlier) + price(hiding, earlier, last)
}

pub spec fn has_hidden_shape(hiding: Cup, trial: Bench) -> Bool {
  is_permutation(trial.dice.map(die => die.size), hiding.dice.map(die => die.size))
}

// "Those dice will do" doesn't count as a hint.
pub spec fn needs_hint(hiding: Cup, trial: Bench) -> Bool {
  has_hidden_shape(hiding, trial)
    and not (trial.finished() is some(set) and roll_alike(set, hiding.dice))
}

// The benches on which a hint was paid for.
pub spec fn paid_hints(hiding: Cup, moves: [Move]) -> [Bench] {
  last = moves.last() else return []
  earlier = moves[..moves.size - 1]
  paid = paid_hints(hiding, earlier)
  :hint(trial) = last else return paid
  is_paid_for = any other in paid { are_alike(other, trial) }
  if is_over(hiding, earlier) or is_paid_for or not needs_hint(hiding, trial) { return paid }
  paid + [trial]
}

pub spec fn bill(hiding: Cup, moves: [Move]) -> Int {
  bill_for_bars(hiding, moves) + 2 * paid_hints(hiding, moves).size
}

// Until the end, the dice maker answers the latest move, and every number that she gives is exact.
pub spec fn is_true_reply(reply: Reply, hiding: Cup, moves: [Move]) -> Bool {
  if is_won(hiding, moves) { return reply == :win }
  if is_lifted(hiding, moves) { return reply == :lifted }
  last = moves.last() else return reply == :greeting
  match last {
    :ask(asked) =>
      reply is :count(total, count) and total == asked and count == ways(hiding.dice, asked)
    :guess(carved) if not is_carvable(carved) =>
      is_true_reply(reply, hiding, moves[..moves.size - 1])
    :guess(carved) => reply is :miss(miss)
      and miss.hidden == ways(hiding.dice, miss.total)
      and miss.yours == ways(carved, miss.total)
      and miss.hidden != miss.yours
      and agree_below(carved, hiding.dice, miss.total)
    :hint(trial) if not has_hidden_shape(hiding, trial) =>
      is_true_reply(reply, hiding, moves[..moves.size - 1])
    :hint(trial) => reply is :hint(about) and about == trial
    :lift => reply == :lifted
  }
}

// However long ago it was first made, a move is only ever paid for once.
pub proof fn a_repeat_is_free(hiding: Cup, moves: [Move], again: Move) {
  claim if moves.has(again) { bill(hiding, moves + [again]) == bill(hiding, moves) }
}

pub proof fn the_score_stands_once_it_ends(hiding: Cup, moves: [Move], later: [Move]) {
  claim if is_over(hiding, moves) {
    bill(hiding, moves + later) == bill(hiding, moves)
      and paid_hints(hiding, moves + later) == paid_hints(hiding, moves)
      and is_won(hiding, moves + later) == is_won(hiding, moves)
  }
}

// Questions and guesses never cost more than two coins for each bar that they've shown.
pub proof fn coins_buy_bars(hiding: Cup, moves: [Move]) {
  spec totals = range_list(hiding.clues().lowest(), hiding.clues().highest() + 1)
  claim 0 <= bill_for_bars(hiding, moves) <= 2 * count_known(hiding, moves, totals)

  if moves.last() is some(last) {
    earlier = moves[..moves.size - 1]
    coins_buy_bars(hiding, earlier)
    news_adds_a_bar(hiding, earlier, last, totals)

    // Any bar that the move can be charged for is among those that are counted.
    prove every total in hiding.clues().lowest()..=hiding.clues().highest() {
      totals[total - hiding.clues().lowest()] == total
    }
  }
}

spec fn count_known(hiding: Cup, moves: [Move], totals: [Int]) -> Int {
  totals.count(total => is_known(hiding, moves, total))
}

proof fn news_adds_a_bar(hiding: Cup, earlier: [Move], move: Move, totals: [Int]) {
  spec gain = count_known(hiding, earlier + [move], totals) - count_known(hiding, earlier, totals)
  claim gain >= 0
  claim every total in totals {
    if tells(hiding, move, total) and not is_known(hiding, earlier, total) { gain >= 1 }
  }

  if totals.size > 0 {
    news_adds_a_bar(hiding, earlier, move, totals[..totals.size - 1])
  }
}
