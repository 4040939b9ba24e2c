// What the dice maker may hide, and what she says about it.
import ./dice { Dice, Die, Face, max_dice, max_face, max_sides, min_dice, min_sides, shape }

// `top` is the limit on faces that the player is told. No face has to reach it.
pub data Cup { dice: Dice, top: Face } where is_fair(dice, top)

// What the player knows before asking anything, besides that every die has a 1.
pub data Clues { sides: List<Int>, top: Face }

// Every die has a 1, or else any set would have dull twins, made by adding a number to all the
// faces of one die and taking it from another.
fn is_fair(set: [Die], top: Face) -> Bool {
  min_dice <= set.size <= max_dice
    and set.size * top <= max_face
    and set.all(
      die => min_sides <= die.size <= max_sides and die.has(1) and die.all(face => face <= top)
    )
}

pub fn Cup.clues(self) -> Clues {
  // All that the dice maker says is true.
  claim result.sides == @dice.map(die => die.size)
  claim every die in @dice {
    die.has(1) and every face in die { face <= result.top }
  }

  // The limit doesn't depend on the faces, and is one that the player can carve.
  claim result.top == @top and result.highest() <= max_face

  Clues { sides: shape(@dice), top: @top }
}

// The chart has a bar for every total from `lowest` to `highest`. These come from the clues, so
// that the chart's width gives nothing away.
pub fn Clues.lowest(self) -> Int { @sides.size }
pub fn Clues.highest(self) -> Int { @sides.size * @top }
pub fn Clues.allows(self, total: Int) -> Bool { @lowest() <= total <= @highest() }

pub fn Clues.totals(self) -> List<Int> {
  claim result == range_list(@lowest(), @highest() + 1)

  // Every column can be asked about.
  claim every total in result { @allows(total) }

  List.filled_by(@highest() - @lowest() + 1, i => @lowest() + i)
}

// No combination of the hidden faces is left off the chart, where the player couldn't ask about it.
pub proof fn chart_is_complete(hiding: Cup, total: Int) {
  claim if total < hiding.clues().lowest() or total > hiding.clues().highest() {
    dice.ways(hiding.dice, total) == 0
  }

  dice.no_ways_out_of_reach(hiding.dice, hiding.top, total)
}

expect Cup { dice: [[1, 2], [1, 1, 3]], top: 4 }.clues().totals() == [2, 3, 4, 5, 6, 7, 8]
expect not is_fair([[1, 2]], 4)
expect not is_fair([[1, 2], [2, 3]], 4)
expect not is_fair([[1, 2], [1, 5]], 4)
expect not is_fair([[1, 2], [1, 2], [1, 2]], 9)
