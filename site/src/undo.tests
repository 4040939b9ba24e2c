// Undo takes back this tab's edits, until another tab changes the same bench.
import test_tabs { css, open_tab }
import ./player { bench, carve, hidden_row, lift, start_over, tally, your_row }
import ./save_helpers { sleep_through }

with test_tabs

test "a face can be carved again or erased, and Undo takes back even Clear" {
  tab = open_tab("/")
  expect tab.is_disabled("Undo") and tab.is_disabled("Clear")
  carve(tab, [2, 3, 4])
  tab.click("Die 1, face 2: 2")
  carve(tab, [4])
  expect your_row(tab) == "1 0 1 2 0 1 1"
  tab.click("Erase this face")
  expect your_row(tab) == "1 0 1 1 0 0 0"
  tab.click("Clear")
  expect your_row(tab) == "1 0 0 0 0 0 0"
  for _ in 0..2 { tab.click("Undo") }
  expect your_row(tab) == "1 0 1 2 0 1 1"
}

test "Clear and Undo give back no coin, and cover no bar" {
  tab = open_tab("/")
  tab.click("Ask about 5")
  carve(tab, [2])
  for button in ["Clear", "Undo", "Undo"] {
    tab.click(button)
    expect hidden_row(tab) == "? ? ? 2 ? ? ?" and tally(tab) == "1 coin spent · par is 5"
  }
}

test "a reload ends Undo" {
  tab = open_tab("/?cup=1")
  carve(tab, [3, 2, 4])
  tab.click("Clear")
  tab.reload()
  expect bench(tab) == "1 _ / 1 _ _" and tab.is_disabled("Undo")
}

test "Clear can still be undone after a question in another tab" {
  (first, second) = (open_tab("/?cup=1"), open_tab(each("/?cup=1", "/?cup=2")))
  carve(first, [3, 2, 4])
  first.click("Clear")
  second.click("Ask about 3")
  expect first.is_enabled("Undo")
  first.click("Undo")
  expect your_row(first) == "1 1 1 2 0 1 0"
}

test "two tabs share a game, and one's Undo can't wipe out the other's carving" {
  first = open_tab("/")
  second = open_tab("/")
  carve(first, [3])
  first.click("Ask about 3")
  second.click("Ask about 5")
  carve(second, [2])
  expect hidden_row(first) == "? 1 ? 2 ? ? ?" and your_row(first) == "1 1 1 1 0 0 0"
  expect first.is_disabled("Undo") and second.is_enabled("Undo")

  second.visit("/?cup=2")
  second.click("Ask about 3")
  expect first.is_visible("First Shavings")
}

test "a tab that slept keeps no Undo from an earlier game" {
  tab = open_tab("/?cup=1")
  carve(tab, [2])
  sleep_through(tab, other => {
    lift(other)
    start_over(other)
    carve(other, [2])
  })

  expect tab.is_disabled("Undo")
}

type Act = carve | clear | undo | ask

// The first two tabs are on the first cup, and the third is on the second.
type Step { tab: Int, act: Act } where 0 <= tab < 3
type Steps = List<Step> where it.size <= 7

// Each cut is a 2, on the next blank face. So a bench is known by its number of cuts.
const blanks = [3, 4]

test "each tab can undo just the edits that no other has built on" (steps: Steps) {
  set_time_limit(120s)
  tabs = [open_tab("/?cup=1"), open_tab("/?cup=1"), open_tab("/?cup=2")]
  var cuts = [0, 0], histories = List.filled(3, List<Int>())
  for step in steps {
    (tab, cup) = (tabs[step.tab], step.tab / 2)
    before = cuts[cup]
    match step.act {
      :carve => if before < blanks[cup] {
        tab.click("Carve 2")
        histories[step.tab].push(before)
        cuts[cup] += 1
      }
      :clear => if before > 0 {
        tab.click("Clear")
        histories[step.tab].push(before)
        cuts[cup] = 0
      }
      :undo => if histories[step.tab].pop() is some(earlier) {
        tab.click("Undo")
        cuts[cup] = earlier
      }
      :ask => tab.click(css("#total-3"))
    }

    if cup == 0 and cuts[cup] != before { histories[1 - step.tab].clear() }
    for i, other in tabs {
      expect other.count(css(".face-button[aria-label$=\": 2\"]")) == cuts[i / 2]
      expect other.is_disabled("Undo") == histories[i].is_empty()
    }
  }
}
