// The address always names the cup that shows, and the player is told if their link named none.
import test_tabs { BrowserTab, css, open_tab, wait }
import ./player { choose, lift, sets, speech, start_over, tally }
import ./rules/shelf

with test_tabs

test "the address of a resumed game gives a friend the same cup" {
  earlier = open_tab("/?cup=master-5")
  earlier.click("Ask about 5")
  earlier.close()
  tab = open_tab("/")
  friend = open_tab(tab.address(), browser: "phone")
  expect tab.texts(css("hgroup .eyebrow")) == ["No. 5"]
  expect friend.texts(css("hgroup .eyebrow")) == ["No. 5"]
}

// The page runs as JavaScript, whose numbers are too small for the last seed.
test "an old link hides the dice that it always has, and leads on to a cup of its grade" {
  (old_code, grade, faces, expected) = each(
    ("apprentice-999999", "apprentice", "2 5 6 3 4 6", "1 2 5 6 / 1 3 4 6"),
    ("2028-02-29", "journeyman", "4 8 9 2 2 2 3 4", "1 4 8 9 / 1 2 2 2 3 4"),
    ("master-9223372036854775807", "master", "2 4 5 3 6 8 2 5 6", "1 2 4 5 / 1 2 5 6 / 1 3 6 8"),
  )

  tab = open_tab("/?cup={old_code}")
  for face in faces.words() { tab.click("Carve {face}") }
  tab.click("Guess these dice")
  expect sets(tab)[0] == "Under the cup: {expected}"
  tab.click("Next cup")
  expect tab.address().starts_with("/?cup={grade}-") and tab.address() != "/?cup={old_code}"
}

const notice = "That link names no cup, so these may not be the dice you were sent."

test "a link with a full stop opens the last cup played, with a notice that a reload takes away" {
  tab = open_tab("/?cup=5")
  tab.resize(390, 560)
  tab.click("Ask about 3")
  tab.visit("/?cup=master-12.")
  wait(10m)
  expect_cup(tab, 5)
  expect tally(tab).starts_with("1 coin spent") and tab.is_visible(notice)
  box = tab.bounding_box(css("[role=alert]", text: notice))
  expect box.x >= 0.0
    and box.x + box.width <= 390.0
    and box.y >= 0.0
    and box.y + box.height <= 560.0
  expect not tab.overflows_horizontally(css("html"))
  tab.reload()
  expect not tab.is_visible(notice)
}

test "any code that names no cup gets the notice, and no other address does" {
  broken: List<Text> = [
    "?cup=Master-12", "?cup=2027-1-9", "?cup=13", "?cup=0", "?cup=%20", "?cup=5%",
  ]
  query = each(broken + ["?cup=master-12", "?cup=2027-01-09", "?cup=", "?cup", "?from=ann", ""])
  tab = open_tab("/{query}")
  expect tab.is_visible(notice) == broken.has(query)
  if broken.has(query) { expect_cup(tab, 1) }
}

test "another spelling of a code opens the same game, and stays in the address" {
  tab = open_tab("/?cup=08")
  expect tab.texts(css("#cup-title")) == ["The Colonel's Pair"]
  expect not tab.is_visible(notice) and tab.address() == "/?cup=08"
  tab.click("Ask about 7")
  tab.visit("/?cup=8")
  expect speech(tab) == "My dice make 7 in exactly 6 ways."
  expect tally(tab) == "1 coin spent · par is 9"
}

test "the notice can be dismissed, and the focus goes to the cup" {
  tab = open_tab("/?cup=13")
  tab.press_in("Dismiss", "enter")
  expect not tab.is_visible(notice) and tab.is_focused(css("#cup-title"))
}

type Arrival = bare | mistyped | linked
type Number = Int where 1 <= it <= 4
type Step = ask | choose(Number) | play_elsewhere(Number) | dismiss | reload | back
type Steps = List<Step> where it.size <= 5

test "each place in the history keeps its cup, and names it" (arrival: Arrival, steps: Steps) {
  set_time_limit(120s)
  other = open_tab("/?cup=2")
  other.click(css("#total-3"))
  (address, first) = match arrival {
    :bare => ("/", 2)
    :mistyped => ("/?cup=99", 2)
    :linked => ("/?cup=3", 3)
  }

  tab = open_tab(address)
  var places: List<Int> = [first]
  var has_notice = arrival == :mistyped
  expect_cup(tab, first)
  for step in steps {
    match step {
      :ask => tab.click(css("#total-3"))
      :choose(number) => if number != places.last() {
        choose(tab, shelf.puzzles[number - 1].title)
        places.push(number)
        has_notice = false
      }
      :play_elsewhere(number) => {
        other.visit("/?cup={number}")
        other.click(css("#total-3"))
      }
      :dismiss => if has_notice {
        tab.click("Dismiss")
        has_notice = false
      }
      :reload => {
        tab.reload()
        has_notice = false
      }
      :back => if places.size > 1 {
        tab.back()
        _ = places.pop()
      }
    }

    expect_cup(tab, places[places.size - 1])
    expect tab.is_visible(notice) == has_notice
  }
}

test "the notice outlasts a new game on the same cup, and doesn't come back from another" {
  tab = open_tab("/?cup=13")
  tab.click("All cups")
  tab.click(css(".cup-card[aria-current]"))
  lift(tab)
  start_over(tab)
  lift(tab)
  expect tab.is_visible(notice)
  tab.click("Next cup")
  expect not tab.is_visible(notice)
  tab.back()
  expect_cup(tab, 1)
  expect not tab.is_visible(notice)
}

fn expect_cup(tab: BrowserTab, number: Int) {
  expect tab.texts(css("hgroup .eyebrow")) == ["Cup {number} of 12"]
  expect tab.address() == "/?cup={number}"
}
