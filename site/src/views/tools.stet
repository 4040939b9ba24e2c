// The die's button, Clear and Undo. They keep their places whatever is on the bench, so that a
// second tap on Undo can't land on Clear. A change to the bench could move them in four ways.
//
// - The die's button changes its label. So tools.css makes it wide enough for either.
// - A taller bench brings the page a scroll bar. So style.css always keeps room for one.
// - A long count in the chart's last column brings the chart a scroll bar, which pushes the bench
//   down. So chart_view.css has that count spill to the left.
// - A shorter bench shortens the page, and a browser scrolls back if the page ends above the foot
//   of the window. So each press first stretches an unseen strut from the top of the page to the
//   foot of the window, and the page can't get shorter than that.
import browser
import ../carving
import ../rules/bench { Edit }

pub view Tools() {
  live has_room = carving.trial.allows(:add_die)
  var strut_height = 0.0

  <div class="tools" on.pointerdown={@strut_height = foot_of_window()}>
    <EditButton class="die-tool" change={if @has_room { :add_die } else { :remove_die }}>
      if @has_room { "Add a die" } else { "Remove a die" }
    </EditButton>
    <EditButton change={:replace(carving.blank_bench)}>"Clear"</EditButton>
    <button
      type="button"
      class="ghost small"
      disabled={not carving.can_undo}
      on.click={carving.undo_change()}
    >
      "Undo"
    </button>
    <div class="strut" style.height="{@strut_height}px"></div>
  </div>
}

// In pixels from the top of the page. The simulated browser knows both of these numbers. Measuring
// an element or the pointer would send every test that presses a tool to Chromium, which is slow.
fn foot_of_window() -> F64 { window.scroll_y + F64(Window.size().1) }

pub view EditButton(change: Edit, children: view(), ...button) {
  <button
    type="button"
    class="ghost small"
    disabled={not carving.trial.allows(change)}
    on.click={carving.edit_bench(change)}
    ...
  >
    children()
  </button>
}
