@import "stet/look";

@palette { color: #e9b44c; gray: warm }

:root {
  --font-heading: "Iowan Old Style", "Palatino Linotype", Palatino, Georgia, "Liberation Serif", serif;
  --felt: #14392f;
  --slate: #0b211c;
  --brass: #e9b44c;
  --ivory: #f6ecd4;
  --faded: #bcc8b6;
  --ink: #2b1c12;
  --yours: #8fdcff;
  --agrees: #8ff0a8;
  --overflows: #ff9183;
}

html {
  min-height: 100%;
  scrollbar-gutter: stable; /* src/views/tools.stet says why. */
  background: var(--felt) radial-gradient(ellipse 80% 560px at 25% 160px, #23604c, transparent) no-repeat;
}

body { background: none; color: var(--ivory); }
h1, h2, h3 { margin: 0; font-family: var(--font-heading); letter-spacing: 0; }
p { margin: 0; }

dialog { background: var(--slate); color: var(--ivory); }

button.primary { background: var(--brass); color: var(--ink); font-weight: 700; }
button.primary:hover:enabled { background: #f7c968; }

.tint-0 { --tint: #f6ecd4; }
.tint-1 { --tint: #f0b9a4; }
.tint-2 { --tint: #cbc3f0; }

.stars { color: var(--brass); letter-spacing: 0.08em; }
.note { color: var(--faded); font-size: 0.85rem; }

.eyebrow {
  color: var(--brass);
  font-size: 0.72rem;
  font-weight: 600;
  letter-spacing: 0.12em;
  text-transform: uppercase;
}

.panel {
  min-width: 0;
  padding: 1rem 1.1rem;
  border-radius: 14px;
  background: var(--slate);
  box-shadow: inset 0 0 0 1px #ffffff14, 0 8px 24px #0004;
}

@media (max-width: 600px) {
  .panel { padding: 0.8rem 0.6rem; }
}

/* The look leaves a chosen button its own colors, with text that's meant for a filled background.
   A card has none, so it takes the theme's colors like the others, and a thick border marks it. */
@media (forced-colors: active) {
  .cup-card[aria-current], .set[aria-pressed="true"] {
    forced-color-adjust: auto;
    border: 4px solid Highlight;
    color: ButtonText;
  }
}

@media (prefers-reduced-motion: reduce) {
  * { animation: none !important; transition: none !important; }
}
