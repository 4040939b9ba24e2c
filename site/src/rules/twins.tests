import ./every_set { every_set, real_cups, rolls }

test "two ordinary dice have Sicherman's as their only six-sided twin" {
  found = find(Cup { dice: [[1, 2, 3, 4, 5, 6], [1, 2, 3, 4, 5, 6]], top: 6 })
  expect found[0] == [[1, 2, 2, 3, 3, 4], [1, 3, 4, 5, 6, 8]]
  expect found.count(twin => shape(twin) == [6, 6]) == 1
  expect found.has([[1, 2, 4, 5], [1, 2, 3, 3, 4, 5, 5, 6, 7]])
}

test "the same dice in another order aren't a twin" {
  expect find(Cup { dice: [[5, 1, 2], [3, 1]], top: 5 }).is_empty()
}

// Checks every cup with faces up to `top`, against all the sets of the given shapes.
fn compare_with_brute_force(all_shapes: [List<Int>], top: dice.Face, highest_face: dice.Face) {
  var families = Map<List<Int>, Set<Dice>>()
  for sides in all_shapes {
    for set in every_set(sides, highest_face) {
      families.get_or_insert(rolls(set), Set()).add(in_order(set))
    }
  }

  var twins_seen = 0
  for set in all_shapes.flat_map(sides => every_set(sides, top)) {
    family = families.get(rolls(set)) else panic("every set is in a family")
    found = find(Cup { dice: set, top })
    expect found.size == family.size - 1
    for member in family { expect found.has(member) == (member != in_order(set)) }
    twins_seen += found.size
  }

  expect twins_seen > 0
}

test "every twin of two small dice is found, once" {
  compare_with_brute_force([[2, 6], [3, 4]], 5, 9)
}

test "every twin of three small dice is found, once" {
  compare_with_brute_force([[2, 2, 6], [2, 3, 4]], 3, 7)
}

// Listing every set is too slow for real cups, so this goes another way. It tries each die that
// could be the smallest, and divides the totals by it. Here faces count from 0, and all lists are
// sorted.
fn splittings(totals: [Int], count: Int) -> List<List<List<Int>>> {
  if count == 1 {
    return if 2 <= totals.size <= 12 { [[totals.list()]] } else { [] }
  }

  var found = List<List<List<Int>>>()
  for sides in 2..=12 {
    if sides.pow(count) > totals.size or totals.size % sides != 0 { continue }
    for higher in selections(totals[1..], sides - 1) {
      die = [0] + higher
      rest = divided(totals, die) else continue
      for others in splittings(rest, count - 1) { found.push([die] + others) }
    }
  }

  found
}

fn selections(numbers: [Int], size: Int) -> List<List<Int>> {
  if size == 0 { return [[]] }
  var found = List<List<Int>>()
  for i, number in numbers {
    if i > 0 and number == numbers[i - 1] { continue }
    for rest in selections(numbers[i + 1..], size - 1) { found.push([number] + rest) }
  }

  found
}

// The numbers that make just these totals with `die`, if there are any.
fn divided(totals: [Int], die: [Int]) -> List<Int>? {
  var left = totals.list(), found = List<Int>()
  while not left.is_empty() {
    lowest = left[0]
    for face in die { left.remove(try left.find(lowest + face)) }
    found.push(lowest)
  }

  found
}

fn compare_with_division(hiding: Cup) {
  var expected = Set<Dice>()
  totals = rolls(hiding.dice).map(total => total - hiding.dice.size)
  for set in splittings(totals, hiding.dice.size) {
    expected.add(in_order(set.map(die => die.map(face => dice.Face(face + 1)))))
  }

  found = find(hiding)
  expect Set.of(found + [in_order(hiding.dice)]) == expected
  has_same_shape = found.map(twin => shape(twin) == shape(in_order(hiding.dice)))
  expect has_same_shape.reversed().is_sorted()
}

test "every twin of a real cup is found, and those of its shape come first" {
  set_time_limit(120s)
  for hiding in real_cups() { compare_with_division(hiding) }
}

test "every twin is found where dice are alike, or have twelve faces, or reach the highest total" {
  set_time_limit(120s)
  sets: List<Dice> = [
    [[1, 1, 2, 2], [1, 1, 2, 2]],
    [[1, 2, 3, 4], [1, 2, 3, 4], [1, 2, 3, 4]],
    [[1, 1, 1, 1], [1, 1, 1, 1], [1, 1, 8]],
    [[1, 2], [1, 2, 3, 4, 5, 6, 7, 8, 9, 10, 11, 12]],
    [[1, 1, 12, 12], [1, 1, 12, 12]],
  ]

  for set in sets {
    compare_with_division(Cup { dice: set, top: dice.Face(24 / set.size) })
  }
}
