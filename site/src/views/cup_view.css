.cup-side { display: grid; gap: 0.4rem; align-content: space-between; text-align: center; }
hgroup { display: grid; gap: 0; }
h2 { font-size: 1.7rem; line-height: 1.15; outline: none; }

.scene { width: 100%; max-width: 230px; margin-inline: auto; overflow: visible; }
.shadow { fill: #0006; filter: blur(5px); }
.band { fill: #2a1006; opacity: 0.75; }
.stitches { fill: none; stroke: #f0cf96; stroke-width: 1.5; stroke-dasharray: 5 4; opacity: 0.8; }
.emblem { fill: #0002; stroke: var(--brass); stroke-width: 2; }
.cup text { fill: var(--brass); font: 700 32px var(--font-heading); text-anchor: middle; }

.cup { transform-origin: 140px 100px; transition: transform 0.9s cubic-bezier(0.3, 1.25, 0.5, 1); }
.lifted .cup { transform: translate(8px, -65px) rotate(68deg) scale(0.4); }
.lifted .shadow { opacity: 0.4; }
.found { animation: appear 0.4s backwards; }

@keyframes appear {
  from { opacity: 0; }
}

.rattle { transform-origin: 140px 170px; animation: rattle 0.45s; }

@keyframes rattle {
  20% { rotate: -4deg; }
  45% { rotate: 3deg; }
  70% { rotate: -1.5deg; }
}

.clues { margin: 0; padding: 0; list-style: none; font-size: 0.9rem; line-height: 1.45; }
.clues li { margin: 0; }

.coins { display: flex; flex-wrap: wrap; justify-content: center; gap: 3px; margin-block: 0.2rem; }
.coin { width: 15px; height: 15px; border-radius: 50%; background: #0004; box-shadow: inset 0 0 0 1px #ffffff38; }
.coin.spent { background: var(--brass); box-shadow: inset 0 0 0 2px #0004; animation: drop 0.3s; }
.coin.over-par { background: #d4794a; }
.tally { font-size: 0.9rem; font-weight: 600; }
.lift { justify-self: center; background: #ffffff1c; }

@keyframes drop {
  from { translate: 0 -12px; opacity: 0; }
}

@media (max-width: 900px) {
  .cup-side { grid-template-columns: minmax(110px, 30%) 1fr; gap: 0.3rem 0.8rem; text-align: start; }
  .scene { grid-row: 1 / 4; align-self: center; }
  .coins { justify-content: start; }
  .lift { grid-column: 2; justify-self: start; }
  h2 { font-size: 1.4rem; }
  .clues { font-size: 0.8rem; }
}
