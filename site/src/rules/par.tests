import ./every_set { every_set, rolls }

// Asks the questions one at a time, and crosses off each set that gives another answer.
fn questions_needed(hidden: [Die], all_rolls: [List<Int>]) -> Int {
  own = rolls(hidden)
  var rivals = all_rolls.filter(other => other != own), questions = 0
  while not rivals.is_empty() {
    total = hidden.size + questions
    answer = own.count(roll => roll == total)
    rivals.retain(other => other.count(roll => roll == total) == answer)
    questions += 1
  }

  questions
}

fn compare_with_brute_force(sides: [Int], top: Face) {
  sets = every_set(sides, top)
  all_rolls = sets.map(set => rolls(set))
  for set in sets {
    expect of(Cup { dice: set, top }) == questions_needed(set, all_rolls)
  }
}

test "par is the number of questions that leaves just one chart, for two dice" {
  compare_with_brute_force([3, 4], 5)
  compare_with_brute_force([3, 3], 5)
}

test "par is the number of questions that leaves just one chart, for three dice" {
  compare_with_brute_force([2, 3, 3], 4)
}
