// What dice are, and what it means for them to make a total.
part proofs/dice

pub const min_dice = 2
pub const max_dice = 3
pub const min_sides = 2
pub const max_sides = 12

// No cup's chart goes past 24, so no dice that match one need a higher face.
pub const max_face = 24

pub type Face = Int where 1 <= it <= max_face
pub type Die = List<Face>
pub type Dice = List<Die>

// The number of ways to pick one face of each die so that they add up to `total`. Every claim about
// a chart rests on this definition, and the page never runs it.
pub spec fn ways(dice: [Die], total: Int) -> Int {
  claim if total < 0 { result == 0 }

  die = dice.last() else return Int(total == 0)
  die.sum(face => ways(dice[..dice.size - 1], total - face))
}

pub spec fn roll_alike(a: [Die], b: [Die]) -> Bool {
  every total: Int { ways(a, total) == ways(b, total) }
}

// For two dice and for three, `ways` is what a person would count by hand.
pub proof fn ways_counts_combinations(a: Die, b: Die, c: Die, total: Int) {
  claim ways([a, b], total) == b.sum(y => a.count(x => x + y == total))
  claim ways([a, b, c], total) == c.sum(z => b.sum(y => a.count(x => x + y + z == total)))
}

// Dice can't make a total below the sum of their 1s, or above that of their highest faces.
pub proof fn no_ways_out_of_reach(dice: [Die], top: Face, total: Int) {
  require every die in dice {
    every face in die { face <= top }
  }

  claim if total < dice.size or total > dice.size * top { ways(dice, total) == 0 }

  if dice.size > 0 and (total < dice.size or total > dice.size * top) {
    others = dice[..dice.size - 1]
    prove every face in dice[dice.size - 1] { ways(others, total - face) == 0 } by {
      no_ways_out_of_reach(others, top, total - face)
    }
  }
}

// If every die has a 1, those add up to the number of dice.
pub proof fn the_ones_make_a_total(dice: [Die]) {
  require every die in dice { die.has(1) }

  claim ways(dice, dice.size) > 0

  if dice.last() is some(last) {
    others = dice[..dice.size - 1]
    the_ones_make_a_total(others)
    prove every face in last { ways(others, dice.size - face) >= 0 } by {
      ways_are_never_negative(others, dice.size - face)
    }
  }
}

// Whether a player could carve this set, and guess it.
pub fn is_carvable(dice: [Die]) -> Bool {
  claim result == (2 <= dice.size <= 3 and every die in dice { 2 <= die.size <= 12 })

  min_dice <= dice.size <= max_dice and dice.all(die => min_sides <= die.size <= max_sides)
}

// The number of sides that each die has.
pub fn shape(dice: [Die]) -> List<Int> { dice.map(die => die.size) }

// How many combinations of faces there are, for dice with these numbers of sides.
pub fn combinations(sides: [Int]) -> Int {
  claim result == product(sides)

  var so_far = 1
  for count in sides { so_far *= count }
  so_far
}

pub spec fn product(numbers: [Int]) -> Int {
  last = numbers.last() else return 1
  product(numbers[..numbers.size - 1]) * last
}

// Whether the faces are 1, 2, 3 and so on.
pub fn is_ordinary(die: Die) -> Bool {
  Set.of(die).size == die.size and die.all(face => face <= die.size)
}

// Whether two sets differ only in the order of their dice, and of each die's faces.
pub spec fn are_same(a: [Die], b: [Die]) -> Bool {
  is_permutation(a.map(die => die.sorted()), b.map(die => die.sorted()))
}

// Sets that differ only in the order of their dice or faces come out equal.
pub fn in_order(dice: [Die]) -> Dice {
  claim is_in_order(result) and are_same(result, dice)
  claim roll_alike(result, dice)

  set = dice.map(die => die.sorted()).sorted_by(die => (die.size, die[..]))

  // Sorting the faces again would change nothing, and neither sort changes the chart.
  spec faces_sorted = dice.map(die => die.sorted())
  prove every die in faces_sorted { die.sorted() == die }
  prove every die in set { die.sorted() == die }
  prove set.map(die => die.sorted()) == set
  prove every total: Int { ways(set, total) == ways(dice, total) } by {
    order_of_faces_is_ignored(faces_sorted, dice, total)
    order_of_dice_is_ignored(set, faces_sorted, total)
  }

  set
}

// Whether the faces rise, and the dice go from the smallest to the largest.
pub spec fn is_in_order(dice: [Die]) -> Bool {
  dice.map(die => die.sorted()) == dice and dice.sorted((a, b) => comes_before(a, b))
}

spec fn comes_before(a: Die, b: Die) -> Bool { a.size < b.size or (a.size == b.size and a < b) }

// So once two sets are in order, `==` tells whether they're the same dice.
pub proof fn order_tells_sets_apart(a: [Die], b: [Die]) {
  require is_in_order(a) and is_in_order(b)

  about are_same(a, b)
  claim (a == b) == are_same(a, b)
}

expect combinations([2, 3, 2]) == 12
expect in_order([[3, 1, 2], [4, 1], [2, 1]]) == [[1, 2], [1, 4], [1, 2, 3]]
expect is_ordinary([2, 1, 3]) and not is_ordinary([1, 3, 3]) and not is_ordinary([1, 2, 4])
