import ./chart { Chart }
import ./twins

test "what the dice maker says of her cups is true" {
  expect twins.find(puzzles[3].cup).has([[1, 2, 3, 4], [1, 2, 3, 4]])
  expect Chart.of(puzzles[4].cup.dice).at(4) == 0
  expect twins.find(puzzles[7].cup).has([[1, 2, 3, 4, 5, 6], [1, 2, 3, 4, 5, 6]])
  expect twins.find(puzzles[8].cup).count(twin => dice.shape(twin) == [4, 6]) >= 4
}
