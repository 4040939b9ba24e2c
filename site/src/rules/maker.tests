import ./twins

test "any seed makes a cup of its grade, with no ordinary die" (grade: Grade, seed: Int) {
  made = make(grade, seed)
  expect made.clues().sides == grade.sides()
  expect not made.dice.has([1, 2, 3, 4]) and not made.dice.has([1, 2, 3, 4, 5, 6])
}

test "many cups of every grade have twins" {
  grade = each(Grade.apprentice, Grade.journeyman, Grade.master)
  cups = List.filled_by(20, seed => make(grade, seed))
  expect cups.count(made => not twins.find(made).is_empty()) >= 7
}

// Links and saved games hold only the seed.
test "a seed makes the cup that it always has" {
  expect make(:journeyman, 42).dice == [[1, 4, 5, 8], [1, 2, 2, 8, 9, 9]]
}
