import ./every_set { rolls }

const ordinary: Die = [1, 2, 3, 4, 5, 6]

test "two ordinary dice make the familiar triangle" {
  chart = Chart.of([ordinary, ordinary])
  expect List.filled_by(14, total => chart.at(total)) == [0, 0, 1, 2, 3, 4, 5, 6, 5, 4, 3, 2, 1, 0]
}

test "a repeated face counts once for each time that it appears" {
  chart = Chart.of([[1, 1], [1, 1, 4], [2, 24]])
  expect [4, 7, 26, 29].map(total => chart.at(total)) == [4, 2, 4, 2]
}

test "Sicherman's dice have the chart of ordinary ones" {
  sicherman = Chart.of([[1, 2, 2, 3, 3, 4], [1, 3, 4, 5, 6, 8]])
  expect sicherman.first_difference(Chart.of([ordinary, ordinary])) is none
}

test "the same odds aren't enough, since a bar is a count" {
  expect Chart.of([[1, 2], [1, 3]]).first_difference(Chart.of([[1, 1, 2, 2], [1, 3]])) == 2
}

test "a difference is found past the end of the shorter chart" {
  expect Chart.of([[1, 2], [1, 3]]).first_difference(Chart.of([[1, 2], [1, 3, 24]])) == 25
}

type SmallDie = Die where it.size <= 12

test "a chart agrees with a list of every combination" (a: SmallDie, b: SmallDie, c: SmallDie) {
  (chart, totals) = (Chart.of([a, b, c]), rolls([a, b, c]))
  for total in 0..=3 * max_face {
    expect chart.at(total) == totals.count(roll => roll == total)
  }
}
