// The cups on the dice maker's shelf, from the easiest to the hardest.
import ./cup { Cup }
import ./dice { Dice, Face }

// `greeting` is what she says as she sets the cup down.
pub data Puzzle { title: Text, greeting: Text, cup: Cup }

fn puzzle(title: Str, take hidden: Dice, top: Face, greeting: Str) -> Puzzle {
  Puzzle { title, greeting, cup: Cup { dice: hidden, top } }
}

pub const puzzles: List<Puzzle> = [
  puzzle(
    "First Shavings",
    [[1, 3], [1, 2, 4]],
    4,
    "I've hidden two little dice under this cup. Pick a total below, and I'll tell you how many ways they can make it. Then carve dice whose chart matches mine.",
  ),
  puzzle(
    "Seeing Double",
    [[1, 2, 2], [1, 4, 4]],
    5,
    "I may carve a number twice, and then it counts twice. The low totals give away the most.",
  ),
  puzzle(
    "Snake Eyes",
    [[1, 1, 4], [1, 1, 2, 5]],
    6,
    "I said that every die has a 1. I never said only one.",
  ),
  puzzle(
    "The Forgery",
    [[1, 2, 2, 3], [1, 3, 3, 5]],
    6,
    "I sold this pair to a man who wanted plain four-sided dice. He has never complained.",
  ),
  puzzle(
    "Missing Teeth",
    [[1, 2, 6, 8], [1, 4, 4, 9]],
    9,
    "Some totals can't be made at all. An empty bar tells you plenty.",
  ),
  puzzle(
    "Odd Couple",
    [[1, 3, 4, 6], [1, 2, 2, 5, 5, 6]],
    7,
    "When you've found a face, which die does it go on? Try one, and see whether a bar overflows.",
  ),
  puzzle(
    "Three's Company",
    [[1, 4], [1, 2, 2], [1, 3, 5]],
    5,
    "Three dice now, so nothing can make less than 3.",
  ),
  puzzle(
    "The Colonel's Pair",
    [[1, 2, 2, 3, 3, 4], [1, 3, 4, 5, 6, 8]],
    8,
    "George Sicherman thought of these. You may find that you've seen their chart before.",
  ),
  puzzle(
    "A Large Family",
    [[1, 2, 5, 6], [1, 3, 3, 5, 5, 7]],
    9,
    "There's more than one right answer here. I wonder whether you'll find mine.",
  ),
  puzzle(
    "Knucklebones",
    [[1, 2, 6], [1, 3, 5], [1, 4, 6, 7]],
    7,
    "Three crooked bones. Go slowly, and keep your table of sums in sight.",
  ),
  puzzle(
    "The Long Road",
    [[1, 2, 2, 7, 8, 8], [1, 4, 5, 8, 9, 12]],
    12,
    "These are proper cubes, though there's nothing proper about their numbers.",
  ),
  puzzle(
    "The Masterpiece",
    [[1, 2, 4, 5], [1, 3, 6, 8], [1, 2, 2, 5, 6, 6]],
    8,
    "This is the best work that I ever did. Match it, and the shop is yours.",
  ),
]
