// The sentences that the page builds from the game.
import ./rules/advice { Advice }
import ./rules/bench { Bench }
import ./rules/cup { Clues }
import ./rules/hint { Hint }
import ./rules/picture { Picture }
import ./rules/remark { Remark }
import ./rules/shelf { Puzzle }

pub fn ways(count: Int) -> Text { count.with_noun("way", "ways") }

pub fn coins(count: Int) -> Text { count.with_noun("coin", "coins") }

pub fn shape(clues: Clues) -> Text {
  match clues.sides {
    [a, b] if a == b => "Two dice, with {a} faces each"
    [a, b] => "Two dice, with {a} and {b} faces"
    [a, b, c] if a == b and b == c => "Three dice, with {a} faces each"
    [a, b, c] => "Three dice, with {a}, {b} and {c} faces"
    else => panic("a cup has two dice or three")
  }
}

expect shape(Clues { sides: [6, 6], top: 8 }) == "Two dice, with 6 faces each"
expect shape(Clues { sides: [4, 4, 4], top: 8 }) == "Three dice, with 4 faces each"
expect shape(Clues { sides: [4, 4, 6], top: 8 }) == "Three dice, with 4, 4 and 6 faces"

pub fn speech(said: Remark, puzzle: Puzzle, trial: Bench) -> Text {
  match said {
    :greeting => puzzle.greeting
    :count(total, 0) => "There's no way at all for my dice to make {total}."
    :count(total, count) => "My dice make {total} in exactly {ways(count)}."
    :miss(miss) => "No. Our charts first disagree at {miss.total}, where my dice have {ways(miss.hidden)} and your guess had {miss.yours}."
    :hint(seen, given) if given.is_outdated(seen, trial) =>
      "You've changed your dice since I looked."
    :hint(_, given) => of_hint(given)
    :very_dice => "Every bar matches, and so does every face. Well carved."
    :twin => "Those aren't my dice, and yet every bar matches! No total could ever tell them apart, so you win."
    :lifted => "Here they are. Better luck with the next cup."
  }
}

pub fn of_hint(given: Hint) -> Text {
  match given {
    :rub_out(spots) =>
      "I've rubbed out {spots.size.with_noun("face", "faces")}. Carry on from there."
    :carve(spot, face) => "I've carved {face} on die {spot.die + 1}."
    :will_do => "Those dice will do. Guess them."
  }
}

// Many screen readers would skip a "?", and the counts after it would seem to be for lower totals.
pub fn of_picture(drawn: Picture) -> Text {
  counts = drawn.counts.map(count => if count is some(shown) { "{shown}" } else { "covered" })
  "Chart from {drawn.lowest}: {counts.join(" ")}"
}

pub fn advice(given: Advice) -> Text {
  match given {
    :wrong_combinations(yours, hidden) => "Your dice have {yours} combinations, and the hidden dice have {hidden}. Add or take off faces."
    :too_many_ways(total) => "Your dice make {total} in too many ways."
    :too_few_ways(total) => "Your dice need more ways to make {total}."
    :off_the_chart => "Your dice can make a total that's off the chart."
    :blanks(count) => "{count.with_noun("face is", "faces are")} still blank."
    :misses_lowest(total) => "Every hidden die has a 1, so your dice need a way to make {total}."
    :might_win => "Nothing that you've uncovered rules these dice out."
  }
}

// `count` leaves out the twin that the player carved, if they did. The search tries only sets with
// as many dice as are hidden.
pub fn twins(count: Int, carved_one: Bool, clues: Clues) -> Text {
  other = if carved_one { "other " } else { "" }
  among = "among sets of {if clues.sides.size == 2 { "two" } else { "three" }} dice"
  if count == 0 { return "The search found no {other}twins {among}." }

  found = count.with_noun("{other}twin", "{other}twins")
  "The search found {found} {among}, with different faces and the very same chart. Pick a set to lay it on top."
}

expect twins(1, false, Clues { sides: [4, 4], top: 8 }).contains(" 1 twin among sets of two dice,")

expect twins(1, true, Clues { sides: [2, 3, 3], top: 5 })
  .contains(" 1 other twin among sets of three ")
