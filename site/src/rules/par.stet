// Par is what a cup costs someone who never gambles. They ask for each total from the lowest up,
// and stop as soon as only one chart fits the clues and the answers.
import ./chart { Chart }
import ./cup { Cup }
import ./dice { Dice, Die, Face }
import ./search

pub fn of(hiding: Cup) -> Int {
  target = Chart.of(hiding.dice)
  clues = hiding.clues()

  // The last question is the one that rules out the rival that agrees for longest. That rival is
  // right as far as it goes, and has its other faces as high as they can be. Since `top` might make
  // it right altogether, the face below that is tried too.
  fillers = [clues.top, clues.top - 1].filter_map(face => Face.of(face))
  var last_question = clues.lowest()
  search.explore(target, clues, (set, _) => {
    for filler in fillers {
      if target.first_difference(Chart.of(filled(set, clues.sides, filler))) is some(total) {
        last_question = max(last_question, total)
      }
    }

    true
  })

  last_question - clues.lowest() + 1
}

fn filled(set: [Die], sides: [Int], filler: Face) -> Dice {
  List.filled_by(set.size, i => set[i] + List.filled(sides[i] - set[i].size, filler))
}

pub const max_stars = 3

// Two stars allow half as much again as par.
pub fn stars(coins: Int, par: Int) -> Int {
  claim 1 <= result <= max_stars
  claim (result == 3) == (coins <= par)
  claim if par >= 0 { (result == 1) == (coins > par + par / 2) }

  if coins <= par { 3 } else if coins * 2 <= par * 3 { 2 } else { 1 }
}

pub proof fn thrift_never_costs_a_star(fewer: Size, more: Size, par: Size) {
  claim if fewer <= more { stars(fewer, par) >= stars(more, par) }
}

expect [0, 6, 7, 9, 10].map(coins => stars(coins, 6)) == [3, 3, 2, 2, 1]
