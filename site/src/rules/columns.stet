// What the chart shows at each total.
import ./chart { Chart }
import ./dice { Die, ways }
import ./game { Game }

pub data Column { key total: Int, hidden: Int?, yours: Int }

pub type Fit = covered | agrees | short | over

pub fn Column.fit(self) -> Fit {
  claim (result == :covered) == (@hidden is none)
  claim (result == :agrees) == (@hidden == @yours)
  claim (result == :over) == (@hidden is some(count) and @yours > count)

  hidden = @hidden else return :covered
  if @yours == hidden { :agrees } else if @yours < hidden { :short } else { :over }
}

pub fn of(played: Game, carved: [Die]) -> List<Column> {
  claim result.map(column => column.total) == played.clues.totals()
  claim every column in result {
    column.hidden == played.bar(column.total) and column.yours == ways(carved, column.total)
  }

  yours = Chart.of(carved)
  played.clues.totals()
    .map(total => Column { total, hidden: played.bar(total), yours: yours.at(total) })
}

// The chart can't give a covered bar away: other hidden dice with the same answers so far would
// draw the same one.
pub proof fn covered_bars_stay_secret(a: Game, b: Game, carved: [Die]) {
  require a.clues == b.clues and every total: Int { a.bar(total) == b.bar(total) }

  claim of(a, carved) == of(b, carved)
}

// The count at the top of the chart. It goes only by what's in sight, or it would give away the
// tallest bar, and it rises in steps so that the chart seldom jumps.
pub fn ceiling(shown: [Column]) -> Int {
  claim every column in shown { column.yours < result and (column.hidden else 0) < result }

  tallest = shown.map(column => max(column.hidden else 0, column.yours)).max() else 0
  (tallest / 4 + 1) * 4
}

expect ceiling([Column { total: 2, hidden: none, yours: 3 }]) == 4
expect ceiling([Column { total: 2, hidden: 4, yours: 3 }]) == 8
expect ceiling([Column { total: 2, hidden: 1, yours: 9 }]) == 12
