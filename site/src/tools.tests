// Undo, Clear and the button that adds or removes a die stay where a finger last found them.
import test_tabs { BoundingBox, BrowserTab, css, open_blank_tab, wait }
import ./player { bench, carve }

with test_tabs

fn open_on_touch_screen(cup: Int, width: Int) -> BrowserTab {
  tab = open_blank_tab()
  tab.add_touch_screen()
  tab.resize(width, 800)
  tab.visit("/?cup={cup}")
  tab
}

// Taps the middle of a part of the window, whatever is there now.
fn tap_at(tab: BrowserTab, place: BoundingBox) {
  page = tab.bounding_box(css(".page"))
  (x, y) = (place.x + place.width / 2.0, place.y + place.height / 2.0)
  tab.finger_down(css(".page"), x - page.x, y - page.y)
  tab.finger_up()
}

test "tapping Undo and then the same spot goes back two steps" {
  set_time_limit(120s)
  tab = open_on_touch_screen(7, each(390, 320, 360, 375, 412, 1280))
  carve(tab, [4, 2, 2, 3, 5])
  tab.tap("Remove a die")
  wait(1s)
  undo = tab.bounding_box("Undo")
  for _ in 0..2 {
    tap_at(tab, undo)
    wait(600ms)
    expect not tab.overflows_horizontally(css("html"))
  }

  expect bench(tab) == "1 4 / 1 2 2 / 1 3 blank"
}
