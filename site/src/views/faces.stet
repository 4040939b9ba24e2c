// The faces of dice.
import ../rules/dice { Die, Face }

// Pips sit on a grid of three by three, numbered in reading order. Higher faces get a numeral.
const pips: List<List<Int>> = [
  [4],
  [2, 6],
  [2, 4, 6],
  [0, 2, 6, 8],
  [0, 2, 4, 6, 8],
  [0, 2, 3, 5, 6, 8],
]

expect pips.map(places => Set.of(places).size) == [1, 2, 3, 4, 5, 6]

// A drawing 40 units square, to go inside an <svg>. Each die of a set has its own color.
pub view FaceArt(face: Face?, die: Int) {
  <g class="face tint-{die}" class.blank={face is none}>
    <rect class="edge" x="1" y="3" width="38" height="37" rx="8"/>
    <rect class="front" x="1" y="1" width="38" height="36" rx="8"/>
    if face is some(number) {
      if pips.get(number - 1) is some(places) {
        for place in places {
          <circle cx={10 + place % 3 * 10} cy={9.5 + F64(place / 3) * 9.5} r="3.3"/>
        }
      } else {
        <text x="20" y="26.5">"{number}"</text>

        // As on real dice, the line tells a 9 from a 6.
        if number == 9 {
          <rect class="underline" x="13" y="29.5" width="14" height="2.5" rx="1"/>
        }
      }
    }
  </g>
}

pub view DieRow(faces: Die, die: Int) {
  <span class="die-row" role="img" aria-label={faces.map(face => "{face}").join(" ")}>
    for side, face in faces key side {
      <svg viewBox="0 0 40 40" aria-hidden="true"><FaceArt face={face} die={die}/></svg>
    }
  </span>
}
