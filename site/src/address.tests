// The address always names the cup that shows.
import test_tabs { BrowserTab, css, open_tab }
import ./rules/shelf

with test_tabs

test "the address of a resumed game gives a friend the same cup" {
  earlier = open_tab("/?cup=master-5")
  earlier.click("Ask about 5")
  earlier.close()
  tab = open_tab("/")
  friend = open_tab(tab.address(), browser: "phone")
  expect tab.texts(css("hgroup .eyebrow")) == ["No. 5"]
  expect friend.texts(css("hgroup .eyebrow")) == ["No. 5"]
}

type Arrival = bare | mistyped | linked
type Number = Int where 1 <= it <= 4
type Step = ask | choose(Number) | play_elsewhere(Number) | reload | back
type Steps = List<Step> where it.size <= 5

test "each place in the history keeps its cup, and names it" (arrival: Arrival, steps: Steps) {
  set_time_limit(120s)
  other = open_tab("/?cup=2")
  other.click(css("#total-3"))
  (address, first) = match arrival {
    :bare => ("/", 2)
    :mistyped => ("/?cup=99", 2)
    :linked => ("/?cup=3", 3)
  }

  tab = open_tab(address)
  var places: List<Int> = [first]
  expect_cup(tab, first)
  for step in steps {
    match step {
      :ask => tab.click(css("#total-3"))
      :choose(number) => if number != places.last() {
        tab.click("All cups")
        tab.click(css(".cup-card strong", text: shelf.puzzles[number - 1].title))
        places.push(number)
      }
      :play_elsewhere(number) => {
        other.visit("/?cup={number}")
        other.click(css("#total-3"))
      }
      :reload => tab.reload()
      :back => if places.size > 1 {
        tab.back()
        _ = places.pop()
      }
    }

    expect_cup(tab, places[places.size - 1])
  }
}

fn expect_cup(tab: BrowserTab, number: Int) {
  expect tab.texts(css("hgroup .eyebrow")) == ["Cup {number} of 12"]
  expect tab.address() == "/?cup={number}"
}
