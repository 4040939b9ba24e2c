// A chart says how many combinations of faces make each total.
import ./dice { Die, max_face, ways }

pub type Chart { bars: List<Int> }

pub fn Chart.of(set: [Die]) -> Chart {
  claim every total: Int { result.at(total) == ways(set, total) }

  // With no dice, there's one way to make 0.
  var chart = Chart { bars: [1] }
  for done, die in set {
    // So far, this is the chart of the dice that are done.
    invariant every total: Int { height(chart.bars, total) == ways(set[..done], total) }

    chart = chart.with_die(die)
  }

  chart
}

pub fn Chart.at(self, total: Int) -> Int {
  if 0 <= total < @bars.size { @bars[total] } else { 0 }
}

// This is `at` for claims, whose totals may not fit in an Int.
spec fn height(bars: [Int], total: Int) -> Int {
  if 0 <= total < bars.size { bars[total] } else { 0 }
}

fn Chart.with_die(self, die: Die) -> Chart {
  claim every total: Int {
    height(result.bars, total) == die.sum(face => height(@bars, total - face))
  }

  Chart { bars: List.filled_by(@bars.size + max_face, total => die.sum(face => @at(total - face))) }
}

// Returns the lowest total at which the charts disagree, or none if they're the same throughout.
pub fn Chart.first_difference(self, other: Chart) -> Int? {
  claim (result is none) == every total: Int { @at(total) == other.at(total) }
  claim if result is some(found) {
    @at(found) != other.at(found)
      and every total: Int { total >= found or @at(total) == other.at(total) }
  }

  for total in 0..max(@bars.size, other.bars.size) {
    if @at(total) != other.at(total) { return total }
  }

  none
}

// Whether these dice have this very chart.
pub fn Chart.is_made_by(self, set: [Die]) -> Bool {
  claim result == every total: Int { @at(total) == ways(set, total) }

  @first_difference(Chart.of(set)) is none
}

pub fn Chart.fits_under(self, other: Chart) -> Bool {
  for total, count in @bars {
    if count > other.at(total) { return false }
  }

  true
}
