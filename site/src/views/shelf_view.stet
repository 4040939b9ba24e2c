// The dialog in which a cup is chosen.
import icons { Icon }
import locale
import ../play
import ../rules/cup_id { CupId, ShelfNumber }
import ../rules/maker { Grade }
import ../rules/shelf
import ../saved
import ./stars { Stars }

pub view ShelfView(on.choose: CupId) {
  var today = locale.local_date(Clock.now())

  // No other card leads back to a random cup, or to another day's.
  live left = saved.unfinished().filter(id => match id {
    :shelved(_) => false
    :daily(date) => date != @today
    :fresh(_, _) => true
  })

  <div class="cups">
    for number in 1..=shelf.puzzles.size {
      id = CupId.shelved(ShelfNumber(number))
      <CupCard cup={id} mark="{number}" on.click={on.choose(id)}/>
    }
  </div>
  <h3>"Fresh from the lathe"</h3>
  <div class="cups">
    if @today is some(today) {
      <CupCard cup={:daily(today)} mark="{today.day}" on.click={on.choose(:daily(today))}/>
    }
    for grade in Grade.all {
      <button type="button" class="plain cup-card" on.click={on.choose(play.fresh_cup(grade))}>
        <Icon name={icons.dices}/>
        <strong>"{grade.title}'s Cup"</strong>
        <span class="note">"{sides_text(grade.sides())} · random"</span>
      </button>
    }
  </div>
  if not @left.is_empty() {
    <h3>"Left unfinished"</h3>
    <div id="unfinished" class="cups">
      for id in @left key id.code() {
        <CupCard cup={id} mark="?" detail={id.caption()} on.click={on.choose(id)}/>
      }
    </div>
  }
}

// Without a `detail`, it gives the shape of the dice.
view CupCard(cup: CupId, mark: Str, detail: Text? = none, ...button) {
  live puzzle = cup.puzzle()
  live standing = saved.progress_of(cup).standing(@puzzle.cup)

  <button type="button" class="plain cup-card" aria-current={if cup == play.id { "true" }} ...>
    <svg viewBox="0 0 40 40" aria-hidden="true" class.solved={@standing is :solved(_)}>
      <path d="M10 4 Q20 0 30 4 L36 35 Q20 42 4 35 Z"/>
      <text x="20" y="27">{mark}</text>
    </svg>
    <strong>{@puzzle.title}</strong>
    <span class="note">
      {detail else sides_text(@puzzle.cup.clues().sides)}
      match @standing {
        :untouched => ""
        :begun => " · begun"
        :lifted => " · lifted"
        :solved(stars) => <span>" " <Stars count={stars}/></span>
      }
    </span>
  </button>
}

fn sides_text(sides: [Int]) -> Text { sides.map(count => "d{count}").join(" + ") }
