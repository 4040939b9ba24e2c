// The player's trial dice. They needn't have the shape of the hidden ones, since a twin may not.
import json { Json }
import ./dice { Dice, Die, Face, is_carvable, max_dice, max_sides, min_dice, min_sides }

// A face that's none is blank.
pub type TrialDie = List<Face?>

pub data Spot { die: Int, side: Int }
pub Spot is Json

pub type Bench { pub readonly dice: List<TrialDie> }
  claim min_dice <= @dice.size <= max_dice
  claim every die in @dice { min_sides <= die.size <= max_sides }

pub Bench is Json

// Each die begins with the 1 that the clues promise.
pub fn Bench.new(sides: [Int]) -> Bench {
  require min_dice <= sides.size <= max_dice
  require every count in sides { min_sides <= count <= max_sides }

  claim result.dice.map(die => die.size) == sides
  claim every die in result.dice {
    every side, face in die {
      face == if side == 0 { some(1) } else { none }
    }
  }

  Bench { dice: sides.map(count => new_die(count)) }
}

fn new_die(sides: Int) -> TrialDie {
  var die: TrialDie = [1]
  die.grow_by(sides - 1, none)
  die
}

pub type Edit =
  | carve(Spot, Face?)
  | add_side(die: Int)
  | remove_side(die: Int)
  | add_die
  | remove_die
  | replace(Bench)

pub fn Bench.allows(self, change: Edit) -> Bool {
  match change {
    :carve(spot, _) => @has(spot)
    :add_side(die) => 0 <= die < @dice.size and @dice[die].size < max_sides
    :remove_side(die) => 0 <= die < @dice.size and @dice[die].size > min_sides
    :add_die => @dice.size < max_dice
    :remove_die => @dice.size > min_dice
    :replace(other) => other != self
  }
}

pub fn Bench.apply(edit self, change: Edit) {
  spec before = old @dice

  // An edit touches only what it names.
  claim if not (old self).allows(change) {
    @dice == before
  } else {
    match change {
      :carve(spot, face) =>
        @dice == before.with_item_at(spot.die, before[spot.die].with_item_at(spot.side, face))
      :add_side(die) => @dice == before.with_item_at(die, before[die] + [none])
      :remove_side(die) => any side, face in before[die] {
        @dice == before.with_item_at(die, before[die].without(side))
          and (face is none or not before[die].has(none))
      }
      :add_die => @dice == before + [[some(1), none]]
      :remove_die => @dice == before[..before.size - 1]
      :replace(other) => self == other
    }
  }

  if not @allows(change) { return }
  match change {
    :carve(spot, face) => @dice[spot.die][spot.side] = face
    :add_side(die) => @dice[die].push(none)
    :remove_side(die) => drop_side(edit @dice[die])
    :add_die => @dice.push(new_die(min_sides))
    :remove_die => _ = @dice.pop()
    :replace(other) => self = other
  }
}

// A blank face goes before any that has been carved.
fn drop_side(edit die: TrialDie) {
  _ = die.remove(die.find_last_where(face => face is none) else (die.size - 1))
}

// The number of sides that each die has, blank or not.
pub fn Bench.sides(self) -> List<Int> { @dice.map(die => die.size) }

pub fn Bench.has(self, spot: Spot) -> Bool {
  0 <= spot.die < @dice.size and 0 <= spot.side < @dice[spot.die].size
}

pub fn Bench.at(self, spot: Spot) -> Face? { @dice[spot.die][spot.side] }

// In reading order.
pub fn Bench.spots(self) -> List<Spot> {
  claim every spot: Spot { result.has(spot) == @has(spot) }

  var found = List<Spot>()
  for die, faces in @dice {
    for side in 0..faces.size {
      invariant every spot: Spot {
        found.has(spot) == (@has(spot) and (spot.die, spot.side) < (die, side))
      }

      found.push(Spot { die, side })
    }
  }

  found
}

pub fn Bench.blanks(self) -> List<Spot> { @spots().filter(spot => @at(spot) is none) }

// After the last blank face, it goes round to the first.
pub fn Bench.blank_after(self, spot: Spot) -> Spot? {
  blanks = @blanks()
  later = blanks.find_where(blank => (blank.die, blank.side) > (spot.die, spot.side))
  blanks.get(later else 0)
}

// The dice as far as they go. A blank face is in no combination, so the chart grows with each cut.
pub fn Bench.carved(self) -> Dice {
  claim result.size == @dice.size
  claim every i, die in result {
    die.map(face => some(face)) == @dice[i].filter(face => face is not none)
  }

  @dice.map(die => die.filter_map(face => face))
}

// The dice to guess with, or none while any face is blank.
pub fn Bench.finished(self) -> Dice? {
  claim (result is none) == any die in @dice { die.has(none) }
  claim if result is some(set) { @shows(set) and is_carvable(set) }

  if @dice.any(die => die.has(none)) { none } else { @carved() }
}

// Whether each die has the same numbers and blanks as the other bench's, wherever they sit on it.
pub fn Bench.is_like(self, other: Bench) -> Bool {
  claim result == are_alike(self, other)

  @dice.size == other.dice.size
    and every i in 0..@dice.size { has_same_faces(@dice[i], other.dice[i]) }
}

fn has_same_faces(a: TrialDie, b: TrialDie) -> Bool {
  claim result == is_permutation(a, b)

  (a + b).all(face => a.count(it => it == face) == b.count(it => it == face))
}

pub spec fn are_alike(a: Bench, b: Bench) -> Bool {
  a.dice.size == b.dice.size and every i in 0..a.dice.size { is_permutation(a.dice[i], b.dice[i]) }
}

// Whether filling its blanks, if it has any, could give these dice face for face.
pub spec fn Bench.can_become(self, set: [Die]) -> Bool {
  set.size == @dice.size and every die in 0..set.size { can_become(@dice[die], set[die]) }
}

pub spec fn can_become(carved: TrialDie, faces: Die) -> Bool {
  faces.size == carved.size
    and every side in 0..faces.size { carved[side] is none or carved[side] == faces[side] }
}

// Whether the bench has just these dice, face for face.
pub spec fn Bench.shows(self, set: [Die]) -> Bool {
  @dice == set.map(die => die.map(face => some(face)))
}
