// Undo, Clear and the button that adds or removes a die stay where a finger last found them.
import test_tabs { BoundingBox, BrowserTab, css, open_blank_tab, open_tab, wait }
import ./player { bench, carve }
import ./save_helpers { bench_of, game_of, store_game }

with test_tabs

fn open_on_touch_screen(cup: Int, width: Int) -> BrowserTab {
  tab = open_blank_tab()
  tab.add_touch_screen()
  tab.resize(width, 800)
  tab.visit("/?cup={cup}")
  tab
}

fn middle(box: BoundingBox) -> (F64, F64) { (box.x + box.width / 2.0, box.y + box.height / 2.0) }

// Taps the middle of a part of the window, whatever is there now.
fn tap_at(tab: BrowserTab, place: BoundingBox) {
  header = tab.bounding_box(css(".bench header"))
  (x, y) = middle(place)
  tab.finger_down(css(".bench header"), x - header.x, y - header.y)
  tab.finger_up()
}

test "tapping Undo and then the same spot goes back two steps" {
  set_time_limit(120s)
  tab = open_on_touch_screen(7, each(390, 320, 360, 375, 412, 1280))
  carve(tab, [4, 2, 2, 3, 5])
  tab.tap("Remove a die")
  wait(1s)
  undo = tab.bounding_box("Undo")
  for _ in 0..2 {
    tap_at(tab, undo)
    wait(600ms)
    expect not tab.overflows_horizontally(css("html"))
  }

  expect bench(tab) == "1 4 / 1 2 2 / 1 3 _"
}

fn tools(tab: BrowserTab) -> List<BoundingBox> { tab.bounding_boxes(css(".bench header button")) }

// All of its 1,728 combinations are in the last column of cup 12's chart.
const largest: List<List<Int?>> = List.filled(3, List.filled(12, some(8)))

test "at any width, the buttons have the same places for any bench" {
  set_time_limit(120s)
  tab = if each(true, false) { open_on_touch_screen(12, 320) } else { open_tab("/?cup=12") }
  for width in List.filled_by(16, i => 320 + i * 8) + [600, 601, 900, 901, 1280, 1920] {
    tab.resize(width, 900)
    store_game(tab, 12, game_of(bench: bench_of([[1, none], [1, none]])))
    places = tools(tab)
    expect places.size == 3
    benches: List<List<List<Int?>>> = [[[1, 2], [1, 2], [none, none]], largest[..2], largest]
    for dice in benches {
      store_game(tab, 12, game_of(bench: bench_of(dice)))
      expect tools(tab) == places and not tab.overflows_horizontally(css("html"))
    }
  }
}

// The die's button is 0, Clear is 1 and Undo is 2. Each follows each of them here.
const taps = [1, 2, 0, 0, 2, 2, 1, 1, 0, 1]

test "the buttons stay put as they're tapped, even if the page has scrolled and gets shorter" {
  set_time_limit(120s)
  tab = open_on_touch_screen(1, each(390, 320, 700, 1280))
  store_game(tab, 1, game_of(bench: bench_of(largest)))
  tab.scroll_by(css("h1"), 0.0, tab.bounding_box(css(".bench")).y)
  wait(1s)
  places = tools(tab)
  for tool in taps {
    tap_at(tab, places[tool])
    wait(600ms)

    // A button that's pressed shrinks a little, about its middle.
    for i, box in tools(tab) {
      (now, before) = (middle(box), middle(places[i]))
      expect (now.0 - before.0).abs() < 0.1 and (now.1 - before.1).abs() < 0.1
    }
  }
}
