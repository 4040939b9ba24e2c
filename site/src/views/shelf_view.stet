// The dialog in which a cup is chosen.
import icons { Icon }
import locale
import ../address
import ../rules/cup_id { CupId, ShelfNumber }
import ../rules/maker { Grade }
import ../rules/picture { Picture }
import ../rules/shelf
import ../saved
import ../words
import ./stars { Stars }

pub view ShelfView(on.choose: CupId) {
  var today = locale.local_date(Clock.now())

  // No other card leads back to a random cup, or to another day's.
  live left = saved.unfinished().filter(id => match id {
    :shelved(_) => false
    :daily(date) => date != @today
    :fresh(_, _) => true
  })

  <div class="cups">
    for number in 1..=shelf.puzzles.size {
      id = CupId.shelved(ShelfNumber(number))
      <CupCard cup={id} mark="{number}" on.click={on.choose(id)}/>
    }
  </div>
  <h3>"Fresh from the lathe"</h3>
  <div class="cups">
    if @today is some(today) {
      <CupCard cup={:daily(today)} mark="{today.day}" on.click={on.choose(:daily(today))}/>
    }
    for grade in Grade.all {
      <button type="button" class="plain cup-card" on.click={on.choose(address.fresh_cup(grade))}>
        <Icon name={icons.dices}/>
        <strong>"{grade.title}'s Cup"</strong>
        <span class="note">"{sides_text(grade.sides())} · random"</span>
      </button>
    }
  </div>
  if not @left.is_empty() {
    <h3>"Left unfinished"</h3>
    <div id="unfinished" class="cups">
      for id in @left key id.code() {
        <CupCard cup={id} mark="?" detail={id.caption()} on.click={on.choose(id)}/>
      }
    </div>
  }
}

// Without a `detail`, it gives the shape of the dice.
view CupCard(cup: CupId, mark: Str, detail: Text? = none, ...button) {
  live puzzle = cup.puzzle()
  live so_far = saved.progress_of(cup)
  live standing = @so_far.standing(@puzzle.cup)
  live drawn = picture.of(@puzzle.cup, @so_far.moves)

  <button
    type="button"
    class="plain cup-card"
    aria-current={if cup == address.id { "true" }}
    aria-description={@drawn.map(it => words.of_picture(it))}
    ...
  >
    <svg viewBox="0 0 40 40" aria-hidden="true" class.solved={@standing is :solved(_)}>
      <path d="M10 4 Q20 0 30 4 L36 35 Q20 42 4 35 Z"/>
      <text x="20" y="27">{mark}</text>
    </svg>
    <strong>{@puzzle.title}</strong>
    <span class="note">
      {detail else sides_text(@puzzle.cup.clues().sides)}
      match @standing {
        :untouched => ""
        :begun => " · begun"
        :lifted => " · lifted"
        :solved(stars) => <span>" " <Stars count={stars}/></span>
      }
    </span>
    if @drawn is some(drawn) { <LittleChart drawn={drawn}/> }
  </button>
}

// Each place is a unit wide, and each way to make its total is a unit high.
view LittleChart(drawn: Picture) {
  live top = max(drawn.tallest, 1)

  <svg
    class="picture"
    viewBox="0 0 {drawn.counts.size} {@top}"
    preserveAspectRatio="none"
    aria-hidden="true"
  >
    for place, count in drawn.counts key place {
      x = F64(place) + 0.1
      <rect class="place" class.covered={count is none} x={x} width="0.8" height={@top}/>
      if count is some(ways) and ways > 0 {
        <rect class="bar" x={x} y={@top - ways} width="0.8" height={ways}/>
      }
    }
  </svg>
}

fn sides_text(sides: [Int]) -> Text { sides.map(count => "d{count}").join(" + ") }
