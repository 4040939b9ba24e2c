// From 2 to 10, these dice have the bars 1 2 1 3 0 1 0 0 0.
fn small_game() -> Game { Game(Cup { dice: [[1, 3], [1, 2, 2, 4]], top: 5 }) }

fn shown(game: Game) -> Text {
  game.clues.totals().map(total => if game.bar(total) is some(n) { "{n}" } else { "?" }).join("")
}

fn missed(total: Int, hidden: Int, yours: Int) -> Verdict { :missed(Miss { total, hidden, yours }) }

test "a question uncovers one bar, and is only paid for once" {
  var game = small_game()
  for total in [5, 6, 5, 1, 11] { game.ask(total) }
  expect shown(game) == "???30????"
  expect game.coins_spent() == 2
}

test "a miss names the lowest disagreement, even if a higher one is in sight" {
  var game = small_game()
  game.ask(7)
  expect game.guess([[1, 4], [1, 2, 2, 5]]) == missed(4, 1, 0)
  expect shown(game) == "121??1???"
  expect game.coins_spent() == 3
  expect game.revealed() is none
}

test "a miss that uncovers nothing is free" {
  var game = small_game()
  for _ in 0..2 { expect game.guess([[1, 4], [1, 2, 2, 5]]) == missed(4, 1, 0) }
  expect game.guess([[1, 1], [1, 2, 2, 5]]) == missed(2, 1, 2)
  expect game.coins_spent() == 2
}

test "a miss at a bar that's in sight is paid for if it settles lower ones" {
  var game = small_game()
  game.ask(4)
  expect game.guess([[1, 4], [1, 2, 2, 5]]) == missed(4, 1, 0)
  expect game.coins_spent() == 3
}

test "dice that match every bar, but also make a total beyond them, don't win" {
  var game = small_game()
  expect game.guess([[1, 3, 20], [1, 2, 2, 4]]) == missed(21, 0, 1)
  expect not game.is_won()
}

test "a guess that first goes wrong below the chart uncovers nothing, and is free" {
  var game = Game(Cup { dice: [[1, 2], [1, 3], [1, 5]], top: 5 })
  expect game.guess([[1, 1, 2], [1, 5]]) == missed(2, 0, 2)
  expect shown(game) == "?????????????" and game.coins_spent() == 0
}

test "a win is free, uncovers everything, and stands" {
  var game = small_game()
  expect game.guess([[2, 4, 1, 2], [3, 1]]) == :won
  game.ask(3)
  _ = game.guess([[1, 1], [1, 1]])
  expect shown(game) == "121301000" and game.coins_spent() == 0
  expect game.revealed() == some([[1, 3], [1, 2, 2, 4]])
  expect game.winner == some([[2, 4, 1, 2], [3, 1]])
}

test "two dice can win against three" {
  var game = Game(Cup { dice: [[1, 2], [1, 3], [1, 5]], top: 5 })
  expect game.guess([[2, 3, 4, 5], [1, 5]]) == :won
}
