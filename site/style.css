@import "stet/look";

@palette { color: #b8480f; gray: warm }

/* The page is a picture book, so it's printed on paper even where the device is dark. */
:root {
  --font-heading: "Iowan Old Style", "Palatino Linotype", Palatino, Georgia, "Liberation Serif", serif;
  --radius: 0.6rem;
  --table: #efe3c8;
  --paper: #fffaee;
  --paper-shade: #f6edd8;
  --rule: #dfcfab;
  --ink: #2b2233;
  --faint-ink: #70604c;
  --fox: #b8480f;
  --cheese: #ffcb3d;
  --heard: #2c7040;
  --refused: #b3261e;
}

html, body {
  background: var(--table);
}

h1, h2, h3, p, figure {
  margin: 0;
}

h2, h3 {
  font-family: var(--font-heading);
}

.page {
  max-width: 82rem;
  margin: auto;
  padding: 0 1.25rem 1.25rem;
  background: none;
  color: var(--ink);
}

/* A notice stays at the foot of the window, so there's room to scroll the page clear of it. */
.page:has(.toast) { padding-bottom: 6rem; }
html:has(.toast) { scroll-padding-bottom: 6rem; }

.masthead {
  display: flex;
  flex-wrap: wrap;
  align-items: center;
  justify-content: space-between;
  padding: 0.55rem 0;
}

.masthead .row {
  --gap: 0.2rem;
}

.masthead h1 {
  font-size: 1.75rem;
  font-style: italic;
}

.leaf {
  border-radius: 1rem;
  background: var(--paper);
  box-shadow: 0 1px 2px #5b3a1426, 0 6px 20px #5b3a141a;
}

:is(button, a.button):where(:not(.plain, .primary, .ghost, .danger, [role="option"])) {
  border: 1px solid var(--rule);
  background-color: var(--paper-shade);

  &:hover { background-color: var(--table); }
}

.eyebrow {
  display: block;
  color: var(--faint-ink);
  font: 600 0.66rem/1.3 var(--font-sans);
  letter-spacing: 0.08em;
  text-transform: uppercase;
}

/* Each kind of word has a hue of its own, wherever its tiles are drawn. */
.kind-call, .kind-link { --hue: 85; --tint: 0.25; }
.kind-boast { --hue: 15; }
.kind-title { --hue: 305; }
.kind-charm { --hue: 185; }
.kind-comparison { --hue: 135; }
.kind-treasure { --hue: 92; --tint: 1.6; }
.kind-stress { --hue: 45; }
.kind-admirer { --hue: 235; }
.kind-passion { --hue: 340; }
.kind-oath { --hue: 62; }
.kind-seal { --hue: 270; }
.kind-blank { --hue: 0; --tint: 0; }

.tile {
  --edge: oklch(72% calc(0.09 * var(--tint, 1)) var(--hue));
  position: relative;
  display: inline-block;
  width: auto;
  min-width: 2rem;
  min-height: 0;
  padding: 0.28rem 0.55rem;
  border: 1px solid var(--edge);
  border-radius: 0.4rem;
  background: oklch(93% calc(0.055 * var(--tint, 1)) var(--hue));
  box-shadow: 0 2px 0 var(--edge);
  color: var(--ink);
  font: 1.05rem/1.3 var(--font-heading);
  text-align: center;
  vertical-align: middle;
  touch-action: manipulation;
  transition: translate 0.12s, opacity 0.2s, box-shadow 0.12s;
}

.tile.kind-blank { border-style: dashed; background: white; font-style: italic; }

button.tile:hover { translate: 0 -1px; }
button.tile:active { translate: 0 2px; box-shadow: none; }

@media (max-width: 40rem) {
  .page { padding-inline: 0.5rem; }
  .masthead h1 { font-size: 1.3rem; }
  .tile { padding-inline: 0.4rem; font-size: 1rem; }
}

@media (prefers-reduced-motion: reduce) {
  *, ::before, ::after {
    animation-duration: 0s !important;
    transition-duration: 0s !important;
  }
}
