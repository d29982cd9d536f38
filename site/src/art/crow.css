.crow * { transition: rotate 0.3s, scale 0.3s, opacity 0.3s; }

.coat { fill: #24213a; }
.bill { fill: #77738d; }
.jaw { fill: #55516b; transform-origin: -34px -82px; }
.blush { fill: #f0789b; opacity: calc(var(--pride) * 0.85); }

.legs, .sheen, .lashes, .pearls { fill: none; stroke-linecap: round; stroke-linejoin: round; }
.legs { stroke: #24213a; stroke-width: 3.5; }
.sheen { stroke: #625f9e; stroke-width: 1.6; }
.lashes { stroke: #e6dcff; stroke-width: 1.8; }
.pearls { stroke: #fff6e6; stroke-width: 5.5; stroke-dasharray: 0 6.2; }

.tail {
  fill: #2d2a4d;
  stroke: #4b4880;
  rotate: calc(32deg - var(--pride) * 42deg + var(--spread) * (7deg + var(--pride) * 15deg));
}

.torso { transform-origin: 8px -20px; scale: calc(1 + var(--pride) * 0.22) calc(1 + var(--pride) * 0.05); }
.wing { fill: #36335c; transform-origin: 2px -60px; rotate: calc(var(--pride) * -22deg); }
.head { transform-origin: -16px -76px; }

.preening .head, .pleased .head { rotate: calc(4deg + var(--pride) * 12deg); }
.waiting .head { rotate: -12deg; }
.singing .head { rotate: 28deg; }
.singing .jaw { rotate: -34deg; }
.singing .wing { rotate: -85deg; }
.preening .wing { animation: preen 0.45s ease-in-out infinite alternate; }
.offended .wing { animation: flap 0.14s 6 alternate; }

@keyframes preen { to { transform: rotate(-12deg); } }
@keyframes flap { to { transform: rotate(-70deg); } }
