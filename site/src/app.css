.page { max-width: 1240px; margin-inline: auto; padding: 0 1.25rem 1.5rem; background: none; color: inherit; }

header { display: flex; align-items: center; gap: 0.25rem; min-height: 3.4rem; }
h1 { margin-inline-end: auto; font-size: 1.45rem; font-style: italic; }

.notice { display: flex; align-items: center; justify-content: space-between; gap: 0.5rem; margin-bottom: 0.75rem; }
.notice button { flex: none; }

main { display: grid; grid-template-columns: 100%; gap: 1rem; }
.table { display: grid; grid-template-columns: 280px minmax(0, 1fr); gap: 1rem; }
.workshop { display: grid; grid-template-columns: minmax(0, 3fr) minmax(0, 2fr); gap: 1rem; }
.board { display: flex; flex-direction: column; gap: 0.3rem; }

/* There's room for her longest line, so that the chart doesn't move under the pointer. */
.speech { min-height: 2lh; font: italic 1.2rem / 1.25 var(--font-heading); }

.parlor { width: min(60rem, 100vw - 1rem); max-width: none; }
.sheet-title { display: flex; align-items: center; justify-content: space-between; }
.sheet-title h2 { font-size: 1.5rem; }

@media (max-width: 900px) {
  .table, .workshop { grid-template-columns: 100%; }
}

@media (max-width: 600px) {
  .page { padding-inline: 0.5rem; }
  h1 { font-size: 1.2rem; }
  .speech { min-height: 3lh; font-size: 1.05rem; }
}
