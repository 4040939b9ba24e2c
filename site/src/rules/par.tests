import ./every_set { every_set, real_cups, rolls }

// Asks the questions one at a time, and crosses off each set that gives another answer.
fn questions_needed(hidden: [Die], all_rolls: [List<Int>]) -> Int {
  own = rolls(hidden)
  var rivals = all_rolls.filter(other => other != own), questions = 0
  while not rivals.is_empty() {
    total = hidden.size + questions
    answer = own.count(roll => roll == total)
    rivals.retain(other => other.count(roll => roll == total) == answer)
    questions += 1
  }

  questions
}

fn compare_with_brute_force(sides: [Int], top: Face) {
  sets = every_set(sides, top)
  all_rolls = sets.map(set => rolls(set))
  for set in sets {
    expect of(Cup { dice: set, top }) == questions_needed(set, all_rolls)
  }
}

test "par is the number of questions that leaves just one chart, for two dice" {
  compare_with_brute_force([3, 4], 5)
  compare_with_brute_force([3, 3], 5)
}

test "par is the number of questions that leaves just one chart, for three dice" {
  compare_with_brute_force([2, 3, 3], 4)
}

// Whether `set` can be finished as dice with another chart, which give the same answers up to
// `asked`. It tries every number of each face on each die, from `face` and `die` onward.
fn has_rival(hiding: Cup, asked: Int, set: Dice, face: Int, die: Int) -> Bool {
  if die == set.size {
    // Higher faces can't add to the totals up to here.
    settled = if face == hiding.top { asked } else { min(asked, face + set.size - 1) }
    (own, theirs) = (rolls(hiding.dice), rolls(set))
    if own.filter(roll => roll <= settled) != theirs.filter(roll => roll <= settled) {
      return false
    }

    if face < hiding.top { return has_rival(hiding, asked, set, face + 1, 0) }
    return theirs.size == own.size and theirs != own
  }

  var carved = copy set
  loop {
    if has_rival(hiding, asked, carved, face, die + 1) { return true }
    if carved[die].size == hiding.dice[die].size { return false }
    carved[die].push(Face(face))
  }
}

test "a real cup has one chart left after par questions, and not before" {
  set_time_limit(120s)
  for hiding in real_cups() {
    ones: Dice = hiding.dice.map(_ => [1])
    last_asked = hiding.dice.size + of(hiding) - 1
    expect has_rival(hiding, last_asked - 1, ones, 1, 0)
    expect not has_rival(hiding, last_asked, ones, 1, 0)
  }
}
