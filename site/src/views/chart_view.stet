// The chart. Each column is a button that asks about its total.
import widgets/list_keys
import ../board
import ../play
import ../rules/columns { Column }
import ../words

// A wider chart scrolls, so that its columns stay wide enough to tap.
const columns_on_a_phone = 11

pub view ChartView() {
  live ceiling = columns.ceiling(board.chart)

  var focused: Int? = none

  // The Tab key stops at just this column, and the arrows reach the rest. The mouse moves the
  // spotlight too, so that only counts while the focus is off the chart.
  live current = board.chart.find_where(it => it.total == (@focused else board.spotlight)) else 0

  fn step(event: KeyEvent) {
    if event.ctrl or event.meta or event.alt { return }
    move = list_keys.move_for(event.key, :row) else return
    next = list_keys.item_after(move, @current, board.chart.size, :stop, _ => true) else return
    event.prevent_default()
    Window.focus("total-{board.chart[next].total}")
  }

  <div class="chart" role="group" aria-label="Ways to make each total" on.keydown={step(event)}>
    <div class="legend" aria-hidden="true">
      <span class="axis">"Ways to make it"</span>
      <span>"Total"</span>
      <span class="key-hidden">"Hidden"</span>
      <span class="key-yours">
        if play.game.is_over() { "Picked" } else { "Yours" }
      </span>
    </div>
    <div class="totals">
      for i, column in board.chart {
        <ColumnView
          column={column}
          ceiling={@ceiling}
          is_current={i == @current}
          on.focusin={@focused = column.total}
          on.focusout={@focused = none}
        />
      }
    </div>
  </div>
  if board.chart.size > columns_on_a_phone {
    <p class="note runs-on">"The chart runs to {play.game.clues.highest()} →"</p>
  }
}

view ColumnView(column: Column, ceiling: Int, is_current: Bool, ...button) {
  <button
    type="button"
    id="total-{column.total}"
    class="plain column {column.fit().name}"
    class.spotlit={board.spotlight == column.total}
    class.missed={play.reply is :miss(miss) and miss.total == column.total}
    tabindex={if is_current { 0 } else { -1 }}
    aria-label={describe(column)}
    aria-description="The dice on top have {words.ways(column.yours)}"
    on.click={board.ask(column.total)}
    on.focus={board.point_at(column.total)}
    on.pointerenter={board.point_at(column.total)}
    ...
  >
    <Bar column={column} ceiling={ceiling}/>
    <span class="total">"{column.total}"</span>
    <span class="hidden-count">
      if column.hidden is some(count) { "{count}" } else { "?" }
    </span>
    <span class="your-count">"{column.yours}"</span>
  </button>
}

fn describe(column: Column) -> Text {
  count = column.hidden else return "Ask about {column.total}"
  "Total {column.total}: the hidden dice have {words.ways(count)}"
}

// The hidden bar is a stack with a block for each combination, and the player's is an outline on
// top of it. Heights are percentages of the column.
view Bar(column: Column, ceiling: Int) {
  live unit = 100.0 / F64(ceiling)

  <svg aria-hidden="true">
    for level in 1..=(column.hidden else 0) {
      <rect
        class="block"
        x="20%"
        width="60%"
        rx="3"
        y="{100.0 - @unit * F64(level)}%"
        height="{@unit}%"
      />
    }
    <g class="shutter">
      <rect width="100%" height="100%" rx="5"/>
      <rect class="inlay" x="14%" y="8" width="72%" height="92%" rx="3"/>
      <text x="50%" y="34">"?"</text>
      <circle cx="50%" cy="88%" r="4"/>
    </g>
    if column.yours > 0 {
      height = @unit * F64(column.yours)
      <rect class="outline" x="10%" width="80%" rx="3" y="{100.0 - height}%" height="{height}%"/>
    }
  </svg>
}
