.scene {
  display: block;
  width: 100%;
  aspect-ratio: 3;
}

/* The cheese turns about her neck, so that it follows her beak until she lets go. */
.prize { transform-origin: 644px 106px; transition: rotate 0.3s; }
.preening .held, .pleased .held { rotate: 10deg; }
.waiting .held { rotate: -12deg; }
.dropped { translate: -25px 74px; animation: drop 0.9s; }

.bubble { animation: pop 0.15s ease-out; }
.bubble path { fill: var(--paper); stroke: currentColor; stroke-width: 1.6; stroke-linejoin: round; }
.bubble text { fill: currentColor; font: italic 21px var(--font-heading); text-anchor: middle; }
.murmur text { font-weight: 700; }
.offended .murmur { color: var(--refused); }

@keyframes pop { from { scale: 0.7; } }

@keyframes drop {
  0% { translate: 0 -12px; animation-timing-function: ease-out; }
  35% { translate: -10px -40px; animation-timing-function: ease-in; }
  85% { translate: -28px 84px; }
}

@container (max-width: 36rem) {
  .scene { aspect-ratio: 1.9; }
}
