.ending { display: flex; flex-direction: column; gap: 0.6rem; outline: none; animation: rise 0.6s; }

@keyframes rise {
  from { translate: 0 14px; opacity: 0; }
}

header { display: flex; flex-wrap: wrap; align-items: center; gap: 0.3rem 0.8rem; font-size: 1.4rem; }
h2 { font-size: 1.5rem; outline: none; }

.onward { display: flex; gap: 0.4rem; margin-inline-start: auto; font-size: 0.9rem; }

.sets { display: grid; grid-template-columns: repeat(auto-fill, minmax(270px, 1fr)); gap: 0.6rem; }

.set {
  display: grid;
  grid-template-columns: 100%;
  gap: 4px;
  place-content: start;
  padding: 0.55rem 0.7rem 0.7rem;
  border-radius: 10px;
  background: #ffffff0c;
}

.set:hover { background: #ffffff18; }
.set[aria-pressed="true"] { box-shadow: inset 0 0 0 2px var(--agrees); }
