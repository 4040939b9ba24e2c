// A key acts on the control that has the focus, wherever the mouse happens to be.
import test_tabs { BrowserTab, css, open_tab, wait }
import ./player { bench, carve, hidden_row, speech, your_row }
import ./save_helpers { open_ending }

with test_tabs

test "the arrow keys move along the chart without asking" {
  tab = open_tab("/")
  tab.focus("Ask about 2")
  for key in ["left", "right", "right", "enter"] { tab.press(key) }
  expect hidden_row(tab) == "? ? 1 ? ? ? ?"
}

test "the arrows move along the chart while the mouse rests on another column" {
  tab = open_tab("/")
  tab.focus("Ask about 5")
  tab.hover("Ask about 4")
  for key in ["right", "right", "enter"] { tab.press(key) }
  expect hidden_row(tab) == "? ? ? ? ? 1 ?"
}

test "dice can be carved from the keyboard" {
  tab = open_tab("/")
  tab.click("Die 1, face 2: blank")
  for key in ["9", "0", "ctrl+5", "2", "left", "left", "left", "up"] { tab.press(key) }
  expect tab.is_focused("Die 1, face 2: 10")
  expect tab.texts(css("#face-0-1 text")) == ["10"]
  expect tab.is_visible("Die 2, face 2: 2")
  for key in ["backspace", "left", "down"] { tab.press(key) }
  expect tab.is_visible("Die 1, face 2: blank") and tab.is_focused("Die 1, face 1: 1")
}

test "typing carves after a number has been clicked" {
  tab = open_tab("/")
  carve(tab, [3])
  tab.press("2")
  expect tab.is_visible("Die 2, face 2: 2")
}

// A screen reader moves the focus like this, without a click.
test "a digit carves the face that has the focus" {
  tab = open_tab("/")
  tab.focus("Die 2, face 3: blank")
  tab.press("4")
  expect tab.is_visible("Die 2, face 3: 4")
}

test "the chart leaves Alt+Left to the browser, for going back" {
  tab = open_tab("/")
  tab.press_in("Ask about 5", "alt+left")
  expect tab.is_focused(css("#total-5"))
}

test "after a miss, the keys that change a face wait until one has the focus" {
  tab = open_tab("/")
  carve(tab, [2, 2, 4])
  tab.click("Guess these dice")
  expect speech(tab).starts_with("No. Our charts first disagree at 3,")
  for key in ["down", "up", "backspace", "delete"] {
    tab.press(key)
    expect bench(tab) == "1 2 / 1 2 4" and your_row(tab) == "1 2 1 1 1 0 0"
    expect tab.is_focused("Guess these dice")
  }

  tab.press_in("Die 2, face 3: 4", "down")
  expect bench(tab) == "1 2 / 1 2 3" and your_row(tab) == "1 2 2 1 0 0 0"
}

test "on a number's button, a digit carves but Backspace doesn't erase" {
  tab = open_tab("/")
  tab.click("Carve 3")
  tab.press("2")
  expect bench(tab) == "1 3 / 1 2 _"
  tab.click("Carve 4")
  tab.press("backspace")
  expect bench(tab) == "1 3 / 1 2 4"
}

test "Down scrolls the page from a button, but not from a face" {
  tab = open_tab("/")
  tab.resize(360, 400)
  (control, scrolls) = each(("Carve 3", true), ("Die 1, face 2: blank", false))
  tab.focus(control)
  before = tab.bounding_box(css("h1")).y
  tab.press("down")
  wait(1s)
  expect (tab.bounding_box(css("h1")).y < before) == scrolls
}

// The labels of the controls that Tab reaches from here, so that one that's added later is tried
// too.
fn tab_stops(tab: BrowserTab) -> List<Text> {
  var stops = List<Text>()
  while tab.count(css(":focus")) == 1 and not stops.has(tab.name_of(css(":focus"))) {
    stops.push(tab.name_of(css(":focus")))
    tab.press("tab")
  }

  stops
}

// The last face is the picked one, and so is the faces' one stop.
test "at every Tab stop, up, down, Backspace and Delete change only a face that has the focus" {
  set_time_limit(120s)
  (key, recut) = each(("up", "4"), ("down", "2"), ("backspace", "_"), ("delete", "_"))
  tab = open_tab("/")
  carve(tab, [2, 4, 3])
  tab.focus("How to play")
  stops = tab_stops(tab)
  for stop in stops {
    tab.press_in(stop, key)
    if stop == "Die 2, face 3: 3" {
      expect bench(tab) == "1 2 / 1 4 {recut}"
      tab.press("3")
    }

    expect bench(tab) == "1 2 / 1 4 3" and tab.is_focused(stop)
  }

  expect stops.has("Die 2, face 3: 3") and stops.has("Erase this face")
}

test "digits, left and right reach the faces from any of the bench's buttons" {
  tab = open_tab("/")
  carve(tab, [2, 4, 3])
  (key, face) =
    each(("7", "Die 2, face 3: 7"), ("left", "Die 2, face 2: 4"), ("right", "Die 1, face 1: 1"))
  tab.press_in(each("Undo", "Add a face to die 1", "Carve 1", "Guess these dice"), key)
  expect tab.is_focused(face)
}

type Screen = winning_bench | lift_question | folded_ending | start_over_question | shelf | help

fn open_screen(screen: Screen, browser: Str) -> BrowserTab {
  if screen == :winning_bench {
    tab = open_tab("/", browser: browser)
    carve(tab, [3, 2, 4])
    tab.focus("How to play")
    return tab
  }

  if screen == :lift_question {
    tab = open_tab("/", browser: browser)
    tab.click("Lift the cup")
    return tab
  }

  tab = open_ending(9, [[1, 2, 5, 6], [1, 3, 3, 5, 5, 7]], browser: browser)
  match screen {
    :start_over_question => tab.click("Play it again")
    :shelf => tab.click("All cups")
    :help => tab.click("How to play")
    else => tab.focus("How to play")
  }

  tab
}

// If a button goes and the focus is just left to fall, Tab starts again from the top of its panel.
// One that's only disabled keeps its place.
test "whichever button is pressed, the focus ends up on a button or a heading" {
  set_time_limit(120s)
  screen = Screen.all[each(0..Screen.all.size)]
  stops = tab_stops(open_screen(screen, "survey"))
  expect not stops.is_empty()
  for stop in stops {
    tab = open_screen(screen, stop)
    tab.press_in(stop, "enter")
    expect tab.count(css("button:focus, h2:focus")) == 1
      or (tab.is_visible(stop) and tab.is_disabled(stop))
    tab.close()
  }
}

// The first cup has seven columns, and its bench has five faces.
const columns = List.filled_by(7, i => "#total-{i + 2}")
const faces: List<Text> = ["#face-0-0", "#face-0-1", "#face-1-0", "#face-1-1", "#face-1-2"]

type Row = chart | bench
type Arrow = left | right
type Modifier = alt | ctrl | meta
type Step = focus(u8) | hover(u8) | hover_sum | arrow(Arrow) | shortcut(Modifier, Arrow)
type Steps = List<Step> where it.size <= 8

test "the focus goes just where it's sent, and is its row's one Tab stop" (row: Row, steps: Steps) {
  set_time_limit(120s)
  (controls, group) = if row == :chart { (columns, ".totals") } else { (faces, ".faces") }
  tab = open_tab("/")
  var at = 0
  tab.click(css(controls[at]))
  for step in steps {
    match step {
      :focus(place) => {
        at = Int(place) % controls.size
        tab.focus(css(controls[at]))
      }
      :hover(place) => tab.hover(css(controls[Int(place) % controls.size]))
      :hover_sum => tab.hover(css(".sum"))
      :arrow(arrow) => {
        tab.press(arrow.name)
        next = at + if arrow == :left { -1 } else { 1 }
        at = if row == :chart { next.clamp(0, 6) } else { next.floor_mod(5) }
      }
      :shortcut(modifier, arrow) => tab.press("{modifier.name}+{arrow.name}")
    }

    expect tab.is_focused(css("{controls[at]}[tabindex=\"0\"]"))
    expect tab.count(css("{group} [tabindex=\"0\"]")) == 1
  }
}
