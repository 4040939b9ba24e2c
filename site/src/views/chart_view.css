.chart {
  --mark: var(--yours);
  --rows: minmax(200px, 1fr) 1.9rem 1.35rem 1.35rem;
  display: flex;
  flex: 1;
  gap: 0.5rem;
  font-variant-numeric: tabular-nums;
}

.legend, .column { display: grid; grid-template-rows: var(--rows); gap: 0; align-items: center; }
.legend { justify-items: end; padding-block: 3px; color: var(--faded); font-size: 0.75rem; }
.axis { writing-mode: vertical-rl; rotate: 180deg; }

.totals { display: flex; flex: 1; gap: 3px; min-width: 0; padding: 3px; overflow-x: auto; }

.column {
  flex: 1 0 16px;
  grid-template-columns: 100%;
  min-width: 0;
  padding: 0;
  border-radius: 6px;
  font-size: 0.85rem;
  text-align: center;
  outline-offset: 0;
}

.column.spotlit { background: #ffffff12; }
.column.missed { background: #ff918326; box-shadow: 0 0 0 2px var(--overflows); }
.column svg { width: 100%; height: 0; min-height: 100%; border-radius: 5px; background: #ffffff08; }

.total { font-size: 0.95rem; font-weight: 700; }
.hidden-count, .key-hidden { color: var(--brass); font-weight: 700; }
.your-count, .key-yours { color: var(--mark); font-weight: 700; }
.column:last-child .your-count { direction: rtl; } /* tools.stet says why. */
.agrees { --mark: var(--agrees); }
.over { --mark: var(--overflows); }
.covered .hidden-count { color: var(--faded); font-weight: 400; }

.block { fill: var(--brass); stroke: var(--slate); stroke-width: 1.5; transition: y 0.25s, height 0.25s; }
.outline { fill: var(--mark); fill-opacity: 0.16; stroke: var(--mark); stroke-width: 2.5; transition: y 0.25s, height 0.25s; }

.shutter { translate: 0 -101%; transition: translate 0.55s cubic-bezier(0.5, 0, 0.3, 1); }
.shutter rect { fill: #4d3220; transition: fill 0.15s; }
.column:nth-child(even) .shutter rect { fill: #553824; }
.inlay { stroke: #0004; stroke-width: 1.5; }
.shutter circle { fill: #a9803c; stroke: #0005; }
.shutter text { fill: #c39a6b; font: 700 1.15rem var(--font-heading); text-anchor: middle; }
.covered .shutter { translate: 0 0; }
.column.covered:is(:hover, :focus-visible) .shutter rect { fill: #7b5334; }

.runs-on { display: none; text-align: end; }

@media (max-width: 600px) {
  .runs-on { display: block; }
  .column { flex-basis: 24px; }
  .chart { gap: 0.2rem; }
  .legend { font-size: 0.65rem; }
  .totals { gap: 2px; }
  .total { font-size: 0.8rem; }
}
