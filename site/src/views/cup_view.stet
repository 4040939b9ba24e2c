// The cup on the table, and what's known about it.
import ../address
import ../play
import ../rules/dice { Dice }
import ../rules/game { question_price }
import ../words
import ./faces { FaceArt }
import ./questions { QuestionButton }

pub view CupView() {
  <section class="cup-side" aria-label="The cup">
    <hgroup>
      <p class="eyebrow">{address.id.caption()}</p>
      <h2 id="cup-title" tabindex="-1">{play.puzzle.title}</h2>
    </hgroup>
    <svg class="scene" class.lifted={play.game.is_over()} viewBox="0 0 280 190" aria-hidden="true">
      <ellipse class="shadow" cx="146" cy="168" rx="92" ry="17"/>
      if play.game.revealed() is some(hidden) { <Spread hidden={hidden}/> }
      <LeatherCup/>
    </svg>
    <ul class="clues">
      <li>{words.shape(play.game.clues)}</li>
      <li>"Every die has a 1"</li>
      <li>"No face is above {play.game.clues.top}"</li>
    </ul>
    <Purse spent={play.game.coins_spent()} par={play.par_coins}/>
    <QuestionButton question={:lift} class="small lift"/>
  </section>
}

// There's a slot for each coin up to par.
view Purse(spent: Int, par: Int) {
  <div class="purse">
    <div class="coins" aria-hidden="true">
      for coin in 0..max(spent, par) {
        <span class="coin" class.spent={coin < spent} class.over-par={coin >= par}></span>
      }
    </div>
    <p class="tally">"{words.coins(spent)} spent · par is {par}"</p>
    if not play.game.is_over() {
      <p class="note">"A question costs {words.coins(question_price)}."</p>
    }
  </div>
}

// The hidden dice, with a row of faces for each, lying a little askew where the cup stood.
view Spread(hidden: Dice) {
  for die, faces in hidden key die {
    for side, face in faces key side {
      x = 140 - faces.size * 18 + side * 36
      y = 186 - (hidden.size - die) * 36
      tilt = (side * 7 + die * 5) % 13 - 6
      <g
        class="found"
        transform="translate({x} {y}) scale(0.83) rotate({tilt} 20 20)"
        style.animation-delay="{300 + side * 90}ms"
      >
        <FaceArt face={face} die={die}/>
      </g>
    }
  }
}

view LeatherCup() {
  <linearGradient id="leather">
    <stop offset="0" stop-color="#54220f"/>
    <stop offset="0.3" stop-color="#b0602f"/>
    <stop offset="0.65" stop-color="#813a19"/>
    <stop offset="1" stop-color="#3a1608"/>
  </linearGradient>
  <g class="cup">
    // A new key plays the rattle again, each time that the player pays for something.
    <g class="rattle" key={play.game.coins_spent()}>
      <path fill="url(#leather)" d="M88 24 L64 160 A76 18 0 0 0 216 160 L192 24 Z"/>
      <ellipse cx="140" cy="24" rx="52" ry="12" fill="#b9703d"/>
      <ellipse cx="140" cy="24" rx="44" ry="8.5" fill="#6d3015"/>
      <path class="band" d="M66 143 A74 18 0 0 0 214 143 L218 161 A78 19 0 0 1 62 161 Z"/>
      <path class="stitches" d="M86 39 A55 13 0 0 0 194 39 M66 153 A75 18 0 0 0 215 153"/>
      <rect
        class="emblem"
        x="119"
        y="80"
        width="42"
        height="42"
        rx="8"
        transform="rotate(45 140 101)"
      />
      <text x="140" y="112">"?"</text>
    </g>
  </g>
}
