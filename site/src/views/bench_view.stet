// The bench, where the player carves trial dice.
import icons { Icon }
import widgets/list_keys
import ../board
import ../carving
import ../play
import ../rules/advice
import ../rules/bench { Spot }
import ../rules/dice { Face }
import ../rules/game { hint_price, miss_price }
import ../words
import ./faces { FaceArt }
import ./tools { EditButton, Tools }

pub view BenchView() {
  <section class="panel bench" aria-label="Your dice" on.keydown={press_on_bench(event)}>
    <header>
      <h2>"Carve your dice"</h2>
      <Tools/>
    </header>
    <div id="carving" class="carving">
      for die, faces in carving.trial.dice key die {
        <div class="die">
          <div class="faces">
            for side, face in faces key side {
              <FaceButton spot={Spot { die, side }} face={face}/>
            }
          </div>
          <div class="sides">
            <EditButton change={:remove_side(die)} aria-label="Take a face off die {die + 1}">
              <Icon name={icons.minus}/>
            </EditButton>
            <span class="note">"{faces.size} faces"</span>
            <EditButton change={:add_side(die)} aria-label="Add a face to die {die + 1}">
              <Icon name={icons.plus}/>
            </EditButton>
          </div>
        </div>
      }
      <div class="rack">
        <Punches/>
        <HintButton/>
      </div>
    </div>
    <footer>
      <div>
        <p class="advice" aria-live="polite">
          {words.advice(advice.of(carving.trial, play.game.clues, board.chart))}
        </p>
        <p class="note">
          if carving.can_guess {
            "A wrong guess costs {words.coins(miss_price)}."
          } else {
            "Pick a face, then a number. Carve them all to make a guess."
          }
        </p>
      </div>
      <button type="button" class="primary" disabled={not carving.can_guess} on.click={guess()}>
        "Guess these dice"
      </button>
    </footer>
  </section>
}

// On a small screen, the dice maker's answer would be out of sight.
fn guess() {
  play.guess(carving.trial)
  if play.game.is_over() { Window.focus("ending-title") }
  if play.reply is :miss(miss) {
    board.point_at(miss.total)
    Window.scroll_into_view("total-{miss.total}")
  }

  Window.scroll_into_view("board")
}

view HintButton() {
  live price = words.coins(hint_price)

  <button
    type="button"
    class="hint"
    aria-label="Ask for a hint"
    aria-description="Costs {@price}"
    disabled={not carving.can_hint}
    on.click={ask_for_hint()}
  >
    <span>"Ask for a hint"</span> <span class="note price">{@price}</span>
  </button>
  if not carving.can_hint {
    <p class="note hint-note">"Hints need dice shaped like the hidden ones."</p>
  }

  // A small screen can't show both the dice maker and the bench. A screen reader has heard her.
  <p class="echo" aria-hidden="true">
    if board.fresh_hint is some(given) { {words.of_hint(given)} }
  </p>
}

fn ask_for_hint() {
  carving.ask_for_hint()
  Window.scroll_into_view("carving")
}

view FaceButton(spot: Spot, face: Face?) {
  live label = if face is some(number) { "{number}" } else { "blank" }
  live is_marked = carving.marked.has(spot)

  <button
    type="button"
    id="face-{spot.die}-{spot.side}"
    class="plain face-button"
    class.marked={@is_marked}
    aria-label="Die {spot.die + 1}, face {spot.side + 1}: {@label}"
    aria-description={if @is_marked { "Changed by the hint" }}
    aria-pressed={spot == carving.spot}
    tabindex={if spot == carving.spot { 0 } else { -1 }}
    on.click={carving.pick(spot)}
    on.focus={carving.pick(spot)}
    on.keydown={press_on_face(event)}
  >
    <svg viewBox="0 0 40 40" aria-hidden="true"><FaceArt face={face} die={spot.die}/></svg>
    if @is_marked { <span class="mark" aria-hidden="true">"✦"</span> }
  </button>
}

// On any other control these keys are the browser's, which scrolls with the arrows.
fn press_on_face(event: KeyEvent) {
  if event.ctrl or event.meta or event.alt { return }

  match event.key {
    "ArrowUp" => carving.nudge(1)
    "ArrowDown" => carving.nudge(-1)
    "Backspace" | "Delete" => carving.erase_face()
    else => return
  }

  event.prevent_default()
}

fn press_on_bench(event: KeyEvent) {
  if event.ctrl or event.meta or event.alt { return }

  if event.key.to_int() is some(digit) and digit > 0 {
    carving.carve(Face(digit))
  } else if list_keys.move_for(event.key, :row) is some(move) {
    spots = carving.trial.spots()
    next = list_keys.item_after(move, spots.find(carving.spot), spots.size, :wrap, _ => true)
    carving.pick(spots[next else return])
  } else {
    return
  }

  event.prevent_default()
  Window.focus("face-{carving.spot.die}-{carving.spot.side}")
}

view Punches() {
  <div class="punches" role="group" aria-label="Numbers to carve">
    for number in 1..=play.game.clues.top {
      <button
        type="button"
        class="punch"
        aria-label="Carve {number}"
        on.click={carving.carve(Face(number))}
      >
        "{number}"
      </button>
    }
    <button
      type="button"
      class="punch tool"
      aria-label="Lower this face by 1"
      on.click={carving.nudge(-1)}
    >
      "−1"
    </button>
    <button
      type="button"
      class="punch tool"
      aria-label="Raise this face by 1"
      on.click={carving.nudge(1)}
    >
      "+1"
    </button>
    <button
      type="button"
      class="punch tool"
      aria-label="Erase this face"
      on.click={carving.erase_face()}
    >
      <Icon name={icons.eraser}/>
    </button>
  </div>
}
