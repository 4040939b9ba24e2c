// Undo takes back this tab's edits, until another tab changes the same bench.
import test_tabs { css, open_tab }
import ./player { carve, your_row }

with test_tabs

test "Clear can still be undone after a question in another tab" {
  (first, second) = (open_tab("/?cup=1"), open_tab(each("/?cup=1", "/?cup=2")))
  carve(first, [3, 2, 4])
  first.click("Clear")
  second.click("Ask about 3")
  expect first.is_enabled("Undo")
  first.click("Undo")
  expect your_row(first) == "1 1 1 2 0 1 0"
}

type Act = carve | clear | undo | ask

// The first two tabs are on the first cup, and the third is on the second.
type Step { tab: Int, act: Act } where 0 <= tab < 3
type Steps = List<Step> where it.size <= 7

// Each cut is a 2, on the next blank face. So a bench is known by its number of cuts.
const blanks = [3, 4]

test "each tab can undo just the edits that no other has built on" (steps: Steps) {
  set_time_limit(120s)
  tabs = [open_tab("/?cup=1"), open_tab("/?cup=1"), open_tab("/?cup=2")]
  var cuts = [0, 0], histories = List.filled(3, List<Int>())
  for step in steps {
    (tab, cup) = (tabs[step.tab], step.tab / 2)
    before = cuts[cup]
    match step.act {
      :carve => if before < blanks[cup] {
        tab.click("Carve 2")
        histories[step.tab].push(before)
        cuts[cup] += 1
      }
      :clear => if before > 0 {
        tab.click("Clear")
        histories[step.tab].push(before)
        cuts[cup] = 0
      }
      :undo => if histories[step.tab].pop() is some(earlier) {
        tab.click("Undo")
        cuts[cup] = earlier
      }
      :ask => tab.click(css("#total-3"))
    }

    if cup == 0 and cuts[cup] != before { histories[1 - step.tab].clear() }
    for i, other in tabs {
      expect other.count(css(".face-button[aria-label$=\": 2\"]")) == cuts[i / 2]
      expect other.is_disabled("Undo") == histories[i].is_empty()
    }
  }
}
