// A set's twins have as many dice as it does and the same chart, but other faces.
import ./chart { Chart }
import ./cup { Clues, Cup }
import ./dice {
  Dice, Die, are_same, combinations, in_order, is_in_order, max_face, max_sides, min_sides,
  roll_alike, shape,
}
import ./search

// Those with the same shape as the cup's dice come first, since they're the most surprising.
pub fn find(hiding: Cup) -> List<Dice> {
  claim every twin in result { roll_alike(twin, hiding.dice) }
  claim every twin in result { is_in_order(twin) and not are_same(twin, hiding.dice) }
  claim every later in 0..result.size {
    every earlier in 0..later { result[earlier] != result[later] }
  }

  // The search only proposes. Nothing is called a twin until its whole chart has been compared.
  (own, target) = (in_order(hiding.dice), Chart.of(hiding.dice))
  var found = List<Dice>()
  for proposed in candidates(hiding) {
    set = in_order(proposed)
    proof dice.order_tells_sets_apart(set, own)
    if set == own or found.has(set) { continue }
    if target.is_made_by(set) { found.push(set) }
  }

  found
}

fn candidates(hiding: Cup) -> List<Dice> {
  own = in_order(hiding.dice)
  target = Chart.of(own)
  var found = List<Dice>()
  for sides in shapes(own.size, combinations(shape(own)), min_sides).reversed() {
    found.append(candidates_shaped(target, sides))
  }

  found.sorted_by(set => shape(set) != shape(own))
}

// The sets of one shape that the search proposes for a chart. Its caller has to check them.
pub fn candidates_shaped(target: Chart, sides: [Int]) -> List<Dice> {
  var found = List<Dice>()
  search.explore(target, Clues { sides, top: max_face }, (set, so_far) => {
    if not so_far.fits_under(target) { return false }
    if shape(set) == sides { found.push(set) }
    true
  })

  found
}

// The ways for `count` dice, each with at least `least` sides, to have this many combinations.
fn shapes(count: Int, product: Int, least: Int) -> List<List<Int>> {
  if count == 0 {
    return if product == 1 { [[]] } else { [] }
  }

  var found = List<List<Int>>()
  for sides in least..=max_sides {
    if product % sides != 0 { continue }
    for rest in shapes(count - 1, product / sides, sides) { found.push([sides] + rest) }
  }

  found
}
