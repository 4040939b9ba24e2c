.bench {
  display: flex;
  flex-direction: column;
  gap: 0.6rem;
  background:
    repeating-linear-gradient(178deg, #0000 0 9px, #0000000d 9px 11px, #0000 11px 23px, #ffffff04 23px 27px),
    linear-gradient(#422a1a, #322013);
}

header { display: flex; flex-wrap: wrap; align-items: center; }
h2 { margin-inline-end: auto; font-size: 1.2rem; }

footer { display: flex; align-items: center; justify-content: space-between; gap: 0.6rem; margin-top: auto; padding-top: 0.6rem; border-top: 1px solid #ffffff1c; }
footer button { flex: none; min-height: 2.6rem; }

.carving { display: grid; grid-template-columns: 100%; gap: 0.6rem; scroll-margin-block: 0.6rem; }
.die { display: flex; align-items: center; justify-content: space-between; gap: 0.5rem; }
.faces { display: flex; flex-wrap: wrap; gap: 0.45rem; }
.sides { display: flex; align-items: center; white-space: nowrap; }

.face-button { position: relative; width: 48px; height: 48px; min-height: 0; padding: 0; border-radius: 11px; outline-offset: 4px; }
.face-button svg { display: block; width: 100%; height: 100%; }
.face-button[aria-pressed="true"] { background: none; box-shadow: 0 0 0 3px var(--yours), 0 0 14px var(--yours); }

/* A badge, since a ring would be lost under the picked face's. It sits on the top edge, and just
   fits between this face's pips and those of a row above. */
.mark {
  position: absolute;
  inset: -11px auto auto calc(50% - 8px);
  width: 16px;
  height: 16px;
  border: 1px solid var(--ink);
  border-radius: 50%;
  background: var(--brass);
  color: var(--ink);
  font-size: 11px;
  line-height: 14px;
  text-align: center;
}

.rack { display: flex; flex-wrap: wrap; align-items: center; gap: 0.3rem 0.5rem; }
.hint { min-height: 38px; margin-inline-start: auto; background: #ffffff1c; }
.hint-note { width: 100%; text-align: end; }
.echo { display: none; width: 100%; font: italic 1.05rem / 1.25 var(--font-heading); }

.punches { display: flex; flex-wrap: wrap; gap: 0.35rem; margin-block: 0.3rem; }

.punch {
  width: 38px;
  height: 38px;
  min-height: 0;
  padding: 0;
  border: 0;
  border-radius: 50%;
  background: linear-gradient(#dfe4e2, #9aa5a3);
  box-shadow: 0 2px 0 #0008;
  color: #182321;
  font-size: 1rem;
  font-weight: 700;
}

.punch.tool { background: #ffffff1c; color: var(--ivory); font-size: 0.85rem; }
.punch:hover { filter: brightness(1.2); }
.punch:active { translate: 0 2px; box-shadow: none; }

@media (max-width: 900px), (max-height: 760px) {
  .echo:not(:empty) { display: block; }
}

@media (max-width: 600px) {
  .face-button { width: 37px; height: 37px; border-radius: 9px; }
  footer { flex-direction: column; align-items: stretch; }
  .hint { width: 100%; }
  .hint-note { text-align: start; }
  .faces { gap: 0.3rem; }
  .sides span { display: none; }
}
