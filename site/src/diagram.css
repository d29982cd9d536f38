.diagram { overflow-x: auto; }

/* A long speech shrinks only while it's legible, and after that it scrolls. */
svg {
  display: block;
  width: clamp(var(--width) * var(--least-scale, 0.66), 100%, var(--width) * 1.2);
  max-width: none;
  margin: auto;
}

/* On a phone, held either way, it doesn't shrink at all, so its smallest words are 14 pixels. */
@media (width <= 62rem) {
  svg { --least-scale: 1; }
}

text { text-anchor: middle; }

.word {
  fill: oklch(40% calc(0.1 * var(--tint, 1)) var(--hue));
  font: 16px var(--font-heading);
}

.arch {
  fill: oklch(78% 0.13 var(--hue) / 0.22);
  stroke: oklch(62% 0.14 var(--hue));
  stroke-width: 2;
  stroke-linecap: round;
}

.bracket path { fill: none; stroke: #b5a27c; }
.bracket text { fill: var(--faint-ink); font: italic 14px var(--font-heading); }
