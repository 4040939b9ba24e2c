.front { fill: var(--tint); }
.edge { fill: color-mix(in srgb, var(--tint) 60%, #3a2410); }
circle, text, .underline { fill: var(--ink); }
text { font: 700 22px var(--font-heading); font-variant-numeric: lining-nums; text-anchor: middle; }

.blank .edge { display: none; }
.blank .front { fill: #0003; stroke: var(--tint); stroke-dasharray: 4 3; stroke-opacity: 0.7; }

.die-row { display: flex; gap: 2px; }
.die-row svg { flex: 0 1 30px; width: 30px; min-width: 0; height: 30px; }
