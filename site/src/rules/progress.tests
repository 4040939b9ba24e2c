import ./benches { parse_bench }

// From 2 to 10, these dice have the bars 1 2 1 3 0 1 0 0 0.
fn small_cup() -> Cup { Cup { dice: [[1, 3], [1, 2, 2, 4]], top: 5 } }

const wrong_at_4 = Move.guess([[1, 4], [1, 2, 2, 5]])
const wrong_at_7 = Move.guess([[1, 3], [1, 2, 2, 4, 6]])

test "a guess is paid for once, even if other moves come between" {
  (played, reply) = replay(small_cup(), [wrong_at_4, :ask(5), wrong_at_7, :ask(6), wrong_at_4])
  expect played.coins_spent() == 2 + 1 + 2
  expect reply == :miss(Miss { total: 4, hidden: 1, yours: 0 })
}

test "moves that come after a win change nothing" {
  (played, reply) =
    replay(small_cup(), [:ask(3), :guess([[3, 1], [1, 2, 2, 4]]), wrong_at_4, :ask(9)])
  expect played.coins_spent() == 1 and reply == :win
}

const right_guess = Move.guess([[1, 3], [1, 2, 2, 4]])

fn hint_on(trial: Str) -> Move { :hint(parse_bench(trial)) }

// The coins for a hint on each of two benches, with a question between them.
fn two_hints(first: Str, second: Str) -> Int {
  replay(small_cup(), [hint_on(first), :ask(5), hint_on(second)]).0.coins_spent() - 1
}

test two_hints {
  "1 _ / 1 2 _ _", "1 _ / 1 2 _ _" => 2
  "1 _ / 1 2 _ _", "_ 1 / _ 2 _ 1" => 2
  "1 _ / 1 2 _ _", "1 _ / 1 2 2 _" => 4
  "1 _ / 1 2 2 4", "1 _ / 1 2 4 4" => 4
  "1 _ / 1 2 _ _", "1 2 / 1 _ _ _" => 4
  "1 _ / 1 _ _ _", "1 _ _ _ / 1 _" => 4
  // Dice that will do are free, and a bench of another shape gets no hint.
  "1 _ / 1 2 2 4", "3 1 / 1 2 2 4" => 2
  "1 _ / 1 _ _", "1 _ / 1 _ / 1 _" => 0
}

test "a hint uncovers nothing, even if it finishes the dice, and is free after a win" {
  last_face = hint_on("1 _ / 1 2 2 4")
  (played, _) = replay(small_cup(), [last_face, hint_on("1 3 / 1 2 2 4")])
  expect not played.is_won() and played.clues.totals().all(total => played.bar(total) is none)
  expect replay(small_cup(), [right_guess, last_face]).0.coins_spent() == 0
}

// The stars for a win after two questions and a hint on this bench, and whether the hint cost a
// star.
fn score(trial: Str, par_coins: Int) -> (Int, Bool) {
  (played, _) = replay(small_cup(), [:ask(2), hint_on(trial), :ask(3), right_guess])
  (played.stars(par_coins), played.hint_cost_a_star(par_coins))
}

test score {
  "1 _ / 1 _ _ _", 4 => (2, true)
  "1 _ / 1 _ _ _", 3 => (2, false)
  "1 _ / 1 _ _ _", 2 => (1, false)
  "1 3 / 1 2 2 4", 2 => (3, false)
}

test "lifting the cup shows everything and earns nothing, whatever moves come later" {
  later = each(right_guess, wrong_at_7, Move.ask(9), hint_on("1 _ / 1 _ _ _"), Move.lift)
  so_far = Progress { moves: [:ask(3), :lift, later] }
  (played, reply) = replay(small_cup(), so_far.moves)
  expect reply == :lifted and played.coins_spent() == 1 and played.stars(9) == 0
  expect played.revealed() == small_cup().dice and played.bar(5) == 3
  expect so_far.standing(small_cup()) == :lifted and not so_far.is_unfinished(small_cup())
}

test "a cup that's won can't be lifted" {
  so_far = Progress { moves: [right_guess, :lift] }
  expect so_far.standing(small_cup()) == :solved(3) and replay(small_cup(), so_far.moves).1 == :win
}
