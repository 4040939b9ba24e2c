// A key acts on the control that has the focus, wherever the mouse happens to be.
import test_tabs { css, open_tab }
import ./player { hidden_row }

with test_tabs

test "the arrows move along the chart while the mouse rests on another column" {
  tab = open_tab("/")
  tab.focus("Ask about 5")
  tab.hover("Ask about 4")
  for key in ["right", "right", "enter"] { tab.press(key) }
  expect hidden_row(tab) == "? ? ? ? ? 1 ?"
}

// A screen reader moves the focus like this, without a click.
test "a digit carves the face that has the focus" {
  tab = open_tab("/")
  tab.focus("Die 2, face 3: blank")
  tab.press("4")
  expect tab.is_visible("Die 2, face 3: 4")
}

test "the chart leaves Alt+Left to the browser, for going back" {
  tab = open_tab("/")
  tab.press_in("Ask about 5", "alt+left")
  expect tab.is_focused(css("#total-5"))
}
