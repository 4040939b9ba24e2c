test "blank faces are left out of the carved dice" {
  var bench = Bench([2, 3])
  bench.apply(:carve(Spot { die: 1, side: 2 }, 7))
  expect bench.carved() == [[1], [1, 7]]
  expect bench.blanks() == [Spot { die: 0, side: 1 }, Spot { die: 1, side: 1 }]
  expect bench.blank_after(Spot { die: 0, side: 1 }) == Spot { die: 1, side: 1 }
  expect bench.blank_after(Spot { die: 1, side: 2 }) == Spot { die: 0, side: 1 }
}

test "a die loses its blank faces first, and keeps at least two" {
  var bench = Bench([2, 3])
  bench.apply(:carve(Spot { die: 1, side: 2 }, 7))
  for _ in 0..2 { bench.apply(:remove_side(1)) }
  expect bench.dice[1] == [some(1), some(7)]
}

test "a face that has gone can't be carved" {
  var bench = Bench([2, 2, 2])
  bench.apply(:remove_die)
  bench.apply(:carve(Spot { die: 2, side: 0 }, 5))
  expect bench == Bench([2, 2])
}

test "after any edits, each face is either blank or carved" (changes: List<Edit>) {
  var bench = Bench([2, 12])
  for change in changes { bench.apply(change) }
  expect bench.blanks().size + bench.carved().sum(die => die.size) == bench.spots().size
}
