import ./every_set { every_set, rolls }

test "two ordinary dice have Sicherman's as their only six-sided twin" {
  found = find(Cup { dice: [[1, 2, 3, 4, 5, 6], [1, 2, 3, 4, 5, 6]], top: 6 })
  expect found[0] == [[1, 2, 2, 3, 3, 4], [1, 3, 4, 5, 6, 8]]
  expect found.count(twin => shape(twin) == [6, 6]) == 1
  expect found.has([[1, 2, 4, 5], [1, 2, 3, 3, 4, 5, 5, 6, 7]])
}

test "the same dice in another order aren't a twin" {
  expect find(Cup { dice: [[5, 1, 2], [3, 1]], top: 5 }).is_empty()
}

// Checks every cup with faces up to `top`, against all the sets of the given shapes.
fn compare_with_brute_force(all_shapes: [List<Int>], top: dice.Face, highest_face: dice.Face) {
  var families = Map<List<Int>, Set<Dice>>()
  for sides in all_shapes {
    for set in every_set(sides, highest_face) {
      families.get_or_insert(rolls(set), Set()).add(in_order(set))
    }
  }

  var twins_seen = 0
  for set in all_shapes.flat_map(sides => every_set(sides, top)) {
    family = families.get(rolls(set)) else panic("every set is in a family")
    found = find(Cup { dice: set, top })
    expect found.size == family.size - 1
    for member in family { expect found.has(member) == (member != in_order(set)) }
    twins_seen += found.size
  }

  expect twins_seen > 0
}

test "every twin of two small dice is found, once" {
  compare_with_brute_force([[2, 6], [3, 4]], 5, 9)
}

test "every twin of three small dice is found, once" {
  compare_with_brute_force([[2, 2, 6], [2, 3, 4]], 3, 7)
}
