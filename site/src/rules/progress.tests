// From 2 to 10, these dice have the bars 1 2 1 3 0 1 0 0 0.
fn small_cup() -> Cup { Cup { dice: [[1, 3], [1, 2, 2, 4]], top: 5 } }

const wrong_at_4 = Move.guess([[1, 4], [1, 2, 2, 5]])
const wrong_at_7 = Move.guess([[1, 3], [1, 2, 2, 4, 6]])

test "a guess is paid for once, even if other moves come between" {
  (played, reply) = replay(small_cup(), [wrong_at_4, :ask(5), wrong_at_7, :ask(6), wrong_at_4])
  expect played.coins_spent() == 2 + 1 + 2
  expect reply == :miss(Miss { total: 4, hidden: 1, yours: 0 })
}

test "moves that come after a win change nothing" {
  (played, reply) =
    replay(small_cup(), [:ask(3), :guess([[3, 1], [1, 2, 2, 4]]), wrong_at_4, :ask(9)])
  expect played.coins_spent() == 1 and reply == :win
}
