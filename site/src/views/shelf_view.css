h3 { margin-block: 1.2rem 0.6rem; font-size: 1.15rem; }
.cups { display: grid; grid-template-columns: repeat(auto-fill, minmax(215px, 1fr)); gap: 0.5rem; }

.cup-card {
  display: grid;
  grid-template-columns: 38px 1fr;
  gap: 0 0.6rem;
  align-content: start;
  justify-items: start;
  padding: 0.7rem 0.6rem;
  border-radius: 10px;
  background: #ffffff0c;
  text-align: start;
}

.cup-card:hover { background: #ffffff1c; }
.cup-card[aria-current] { box-shadow: inset 0 0 0 2px var(--brass); }
.cup-card :global(svg) { grid-row: 1 / 3; align-self: center; width: 38px; height: 38px; color: var(--brass); stroke-width: 1.25; }
.note { font-size: 0.78rem; }

.cup-card .picture { grid-area: 3 / 1 / auto / -1; width: 100%; height: 27px; margin-top: 0.45rem; }
.place { fill: #ffffff0a; }
.place.covered { fill: #4d3220; }
.bar { fill: var(--brass); }

path { fill: #8f4520; }
text { fill: var(--ivory); font-size: 15px; font-weight: 700; text-anchor: middle; }
.solved path { fill: var(--brass); }
.solved text { fill: var(--ink); }
