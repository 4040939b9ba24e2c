.help { display: grid; grid-template-columns: repeat(auto-fit, minmax(250px, 1fr)); gap: 1.2rem 1.8rem; }
.stuck { margin-block: 1.2rem; }
section { display: grid; gap: 0.6rem; align-content: start; }
h3 { color: var(--brass); font-size: 1.2rem; }
.note { margin-top: 0.7rem; }

figure { display: grid; gap: 0.4rem; justify-items: center; margin: 0; padding: 0.7rem; border-radius: 10px; background: #ffffff0c; }
.pair { display: flex; align-items: center; gap: 0.5rem; }
.ways { display: flex; gap: 1rem; }
.way { gap: 2px; }

.agrees { color: var(--agrees); }
.over { color: var(--overflows); }
.yours { color: var(--yours); }
