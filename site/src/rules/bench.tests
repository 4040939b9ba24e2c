test "blank faces are left out of the carved dice" {
  var bench = Bench([2, 3])
  bench.apply(:carve(Spot { die: 1, side: 2 }, 7))
  expect bench.carved() == [[1], [1, 7]]
  expect bench.blanks() == [Spot { die: 0, side: 1 }, Spot { die: 1, side: 1 }]
  expect bench.blank_after(Spot { die: 0, side: 1 }) == Spot { die: 1, side: 1 }
  expect bench.blank_after(Spot { die: 1, side: 2 }) == Spot { die: 0, side: 1 }
}

test "a die loses its blank faces first, and keeps at least two" {
  var bench = Bench([2, 3])
  bench.apply(:carve(Spot { die: 1, side: 2 }, 7))
  for _ in 0..2 { bench.apply(:remove_side(1)) }
  expect bench.dice[1] == [some(1), some(7)]
}

test "a face that has gone can't be carved" {
  var bench = Bench([2, 2, 2])
  bench.apply(:remove_die)
  bench.apply(:carve(Spot { die: 2, side: 0 }, 5))
  expect bench == Bench([2, 2])
}

test "after any edits, each face is either blank or carved" (changes: List<Edit>) {
  var bench = Bench([2, 12])
  for change in changes { bench.apply(change) }
  expect bench.blanks().size + bench.carved().sum(die => die.size) == bench.spots().size
}

test "a bench can't be guessed until its last face is carved" {
  var bench = Bench([2, 2])
  bench.apply(:carve(Spot { die: 0, side: 1 }, 3))
  expect bench.finished() is none
  bench.apply(:carve(Spot { die: 1, side: 1 }, 24))
  expect bench.finished() == some([[1, 3], [1, 24]])
}

// The claims would also hold of a bench that refused every edit.
test "a bench can be reshaped up to its limits, and no further" {
  sides = each([2, 2].list(), [12, 12, 12].list(), [2, 12, 7].list())
  var bench = Bench(each([12, 2].list(), [3, 4, 5].list()))
  for _ in 0..2 {
    bench.apply(if sides.size == 3 { :add_die } else { :remove_die })
  }

  for die, count in sides {
    for _ in 0..11 { bench.apply(:add_side(die)) }
    expect bench.dice[die].size == 12
    for _ in count..12 { bench.apply(:remove_side(die)) }
  }

  expect bench == Bench(sides)
}
