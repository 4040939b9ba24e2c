/* The table stays in sight beside a long list of twins. */
@media (min-width: 901px) {
  .sums { position: sticky; top: 1rem; max-height: calc(100dvh - 2rem); overflow-y: auto; }
}

h2 { font-size: 1.2rem; }

.layers { --cell: 2.1rem; display: flex; flex-wrap: wrap; justify-content: safe center; gap: 0.4rem 0.8rem; margin-top: 0.5rem; overflow-x: auto; }
.layers.several { --cell: 1.35rem; }

table { width: auto; margin: 0; border-collapse: separate; border-spacing: 2px; }
tr, tr:hover { background: none; }

th, td {
  min-width: var(--cell);
  height: var(--cell);
  padding: 0;
  border: 0;
  border-radius: 22%;
  font-size: calc(0.45rem + var(--cell) / 4.5);
  line-height: 1;
  text-align: center;
  vertical-align: middle;
}

th { background: var(--tint); color: var(--ink); font-weight: 700; }
th.blank { opacity: 0.25; }

.sum { background: #ffffff1a; }
.unknown { background: #ffffff08; }
.too-many { color: var(--overflows); box-shadow: inset 0 0 0 1.5px var(--overflows); }
.spotlit { background: var(--yours); color: var(--slate); font-weight: 700; }
.spotlit.too-many { background: var(--overflows); }
