// What takes the bench's place once the cup is lifted.
import ../address
import ../ending_cards
import ../play
import ../rules/dice
import ../rules/family { Member, Role }
import ../words
import ./faces { DieRow }
import ./questions { QuestionButton }
import ./stars { Stars }

const sets_shown_at_first = 6

table label(role: Role) -> Str {
  :hidden => "Under the cup"
  :yours  => "Your twin"
  :twin   => "Twin"
}

pub view Ending() {
  var shows_all = false
  live shown = if @shows_all {
    ending_cards.all.size
  } else {
    min(ending_cards.all.size, sets_shown_at_first)
  }

  live twin_count = ending_cards.all.count(member => member.role == :twin)

  // The button goes, so the focus moves to the first card that takes its place.
  fn show_all() {
    @shows_all = true
    Window.focus("set-{sets_shown_at_first}")
  }

  <section class="panel ending" aria-label="The ending" tabindex="-1">
    <header>
      <h2 id="ending-title" tabindex="-1">
        if play.game.is_lifted {
          "You lifted the cup"
        } else if ending_cards.found_twin {
          "You carved a twin!"
        } else {
          "You found the very dice!"
        }
      </h2>
      if play.game.is_won() { <Stars count={play.game.stars(play.par_coins)}/> }
      <div class="onward">
        <QuestionButton question={:start_over} class="ghost"/>
        <button type="button" class="primary" on.click={address.open_next()}>"Next cup"</button>
      </div>
    </header>
    if play.game.hint_cost_a_star(play.par_coins) {
      <p class="lost-star">
        "Taking a hint cost you a star: a game with a hint earns two at most."
      </p>
    }
    <p class="twin-count">{words.twins(@twin_count, ending_cards.found_twin, play.game.clues)}</p>
    <div class="sets">
      for i in 0..@shown {
        <SetCard
          id="set-{i}"
          member={ending_cards.all[i]}
          aria-pressed={i == ending_cards.current}
          on.click={ending_cards.pick(i)}
        />
      }
    </div>
    if @shown < ending_cards.all.size {
      <button type="button" class="ghost" on.click={show_all()}>
        "Show {ending_cards.all.size - @shown} more"
      </button>
    }
  </section>
}

view SetCard(member: Member, ...button) {
  <button type="button" class="plain set" ...>
    <span class="eyebrow">
      {label(member.role)}
      if member.dice.all(die => dice.is_ordinary(die)) { " · ordinary dice!" }
    </span>
    for i, die in member.dice key i { <DieRow faces={die} die={i}/> }
  </button>
}
