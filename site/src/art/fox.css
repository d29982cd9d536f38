.fox * { transition: rotate 0.3s; }

.fur { fill: #e2702a; }
.shade { fill: #c4571a; }
.cream { fill: #fff3df; }
.dark { fill: #3a2320; }
.socks, .line { fill: none; stroke: #3a2320; stroke-linecap: round; stroke-linejoin: round; }
.socks { stroke-width: 8; }
.line { stroke-width: 1.8; }

.brush { transform-origin: -28px -14px; }
.head { transform-origin: 10px -96px; rotate: -20deg; }
.ears { transform-origin: 4px -116px; }
.jaw { transform-origin: 20px -96px; }

.offended .head { rotate: 6deg; }
.offended .ears { rotate: -42deg; }
.singing .jaw { rotate: 14deg; }
.preening .jaw { animation: talk 0.17s infinite alternate; }
.singing .brush, .pleased .brush { animation: wag 0.25s ease-in-out 10 alternate; }

@keyframes talk { to { rotate: 17deg; } }
@keyframes wag { to { rotate: 16deg; } }
