import ./benches { parse_bench }

// From 2 to 8, these dice have the bars 1 2 1 3 0 1 0.
fn picture_after(moves: [Move]) -> Picture? {
  of(Cup { dice: [[1, 3], [1, 2, 2, 4]], top: 4 }, moves)
}

test "there's no picture after moves that are free and leave the game going" {
  expect picture_after([]) is none

  // A total that's off the chart, and dice that will do.
  expect picture_after([:ask(9), :hint(parse_bench("1 3 / 1 2 2 4"))]) is none
}

test "a game that has ended shows every bar, even if it cost nothing" {
  ending = each(Move.lift, Move.guess([[3, 1], [1, 2, 2, 4]]))
  expect picture_after([ending]) == Picture { lowest: 2, counts: [1, 2, 1, 3, 0, 1, 0], tallest: 3 }
}

test "an unfinished game shows only its uncovered bars, and is scaled to those" {
  wrong_at_4 = Move.guess([[1, 4], [1, 2, 2, 5]])
  expect picture_after([wrong_at_4, :ask(6)])
    == Picture { lowest: 2, counts: [1, 2, 1, none, 0, none, none], tallest: 2 }
}

test "a hint earns a picture, with every bar covered" {
  expect picture_after([:hint(parse_bench("1 _ / 1 _ _ _"))])
    == Picture { lowest: 2, counts: List.filled(7, none), tallest: 0 }
}
