// An addition table, with a cell for each combination of the faces that are laid on the chart.
import ../board
import ../carving
import ../play
import ../rules/bench { TrialDie }
import ../rules/dice { Face }
import ../words

pub view SumsView() {
  // The bench's blank faces keep their places, so that the table fills in as they're carved.
  live set = if play.game.is_over() {
    board.overlaid.map(die => die.map(face => some(face)))
  } else {
    carving.trial.dice
  }

  <section class="panel sums" aria-label="Table of sums">
    <h2>"Every combination"</h2>
    <p class="note sums-note">
      if board.chart.first_where(column => column.total == board.spotlight) is some(column) {
        "These dice make {column.total} in {words.ways(column.yours)}."
      } else {
        "Each cell is one way to make a total."
      }
    </p>
    <div class="layers" class.several={@set.size > 2}>
      match @set {
        [first, second, third] => for side, face in first key side {
          <Layer base={face} rows={second} columns={third} row_die={1}/>
        }
        else => <Layer base={0} rows={@set[0]} columns={@set[1]} row_die={0}/>
      }
    </div>
  </section>
}

// Three dice need a layer for each face of the first. That face is `base`, which is in every sum.
view Layer(base: Int?, rows: TrialDie, columns: TrialDie, row_die: Int) {
  <table>
    <tbody>
      <tr>
        if row_die > 0 { <Heading face={base} die={0}/> } else { <td></td> }
        for side, face in columns key side { <Heading face={face} die={row_die + 1} scope="col"/> }
      </tr>
      for row_side, row in rows key row_side {
        <tr>
          <Heading face={row} die={row_die} scope="row"/>
          for side, column in columns key side { <Cell total={add(base, row, column)}/> }
        </tr>
      }
    </tbody>
  </table>
}

fn add(base: Int?, row: Face?, column: Face?) -> Int? { (try base) + (try row) + (try column) }

view Heading(face: Int?, die: Int, ...th) {
  <th class="tint-{die}" class.blank={face is none} ...>
    if face is some(number) { "{number}" }
  </th>
}

view Cell(total: Int?) {
  if total is some(sum) {
    <td
      class="sum"
      class.spotlit={board.spotlight == sum}
      class.too-many={board.chart.any(column => column.total == sum and column.fit() == :over)}
      on.pointerenter={board.point_at(sum)}
    >
      "{sum}"
    </td>
  } else {
    <td class="unknown"></td>
  }
}
