// How to play.
import ../rules/dice { Die }
import ../rules/game { hint_price, miss_price, question_price }
import ../words
import ./faces { DieRow }

pub view Help() {
  <div class="help">
    <section>
      <h3>"1. Name a total"</h3>
      <p>
        "Pick a column of the chart, and you learn exactly how many combinations of the hidden faces add up to it. That costs {words.coins(question_price)}."
      </p>
      <Example/>
    </section>
    <section>
      <h3>"2. Carve trial dice"</h3>
      <p>
        "Carving is free. Your dice's chart is outlined on top of the hidden one, in "
        <b class="agrees">"green"</b>
        " where a bar agrees, "
        <b class="over">"red"</b>
        " where yours is too tall, and otherwise "
        <b class="yours">"blue"</b>
        "."
      </p>
      <p>
        "Work up from the lowest total. If two dice are right up to 4 but a way short at 5, then one of them needs a 4, to go with the other's 1. The puzzle is which."
      </p>
    </section>
    <section>
      <h3>"3. Make a guess"</h3>
      <p>
        "Any dice that match the whole chart win, even if they aren't the hidden ones. Such twins may break the clues, so you can add faces and raise them past the limit."
      </p>
      <p>
        "A wrong guess reveals the lowest total where the charts disagree, and uncovers the bars up to there. It costs {words.coins(miss_price)}, unless you'd seen them all."
      </p>
    </section>
  </div>
  <div class="help stuck">
    <section>
      <h3>"Stuck? Ask for a hint"</h3>
      <p>
        "Your dice need the clues' numbers of faces, in any order. The dice maker picks the winning dice that are closest to yours, and rubs out the faces that don't fit them. If they all fit, she carves one more."
      </p>
      <p>
        "A hint costs {words.coins(hint_price)}, and a game with one earns two stars at most. It's free if you've paid for one on the same faces, and so is hearing that your dice will do. Undo takes back her change, but not the coins."
      </p>
    </section>
    <section>
      <h3>"Or lift the cup"</h3>
      <p>
        "That shows you the hidden dice and their twins, and ends the game with no stars. It costs no coins, and you're asked first. You can still play the cup again."
      </p>
    </section>
  </div>
  <p class="note">
    "Par is what you'd pay by asking for each total in turn, from the lowest, until only one chart was possible. Match it for three stars, or spend up to half as much again for two. You never run out of coins."
  </p>
  <p class="note">
    "On a keyboard, ← and → move along the chart or the faces, and Enter asks. On a face, 1 to 9 carve it, ↑ and ↓ change it by one, and Backspace erases it."
  </p>
}

const first_die: Die = [1, 4, 4]
const second_die: Die = [1, 3, 6]
const example_total = 7

view Example() {
  <figure>
    <div class="pair">
      <DieRow faces={first_die} die={0}/>"and"<DieRow faces={second_die} die={1}/>
    </div>
    <p>"make {example_total} in three ways:"</p>
    <div class="ways">
      for i, first in first_die key i {
        for second in second_die if first + second == example_total {
          <div class="pair way">
            <DieRow faces={[first]} die={0}/><DieRow faces={[second]} die={1}/>
          </div>
        }
      }
    </div>
  </figure>
}
