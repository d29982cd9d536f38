/* A pale edge keeps her clear of the ground at night. */
.pied { filter: drop-shadow(0 0 1px #fffaee); animation: alight 0.6s 0.6s ease-out backwards; }

.coat { fill: #1c1b2b; }
.white { fill: #fffaee; }
.wing { fill: #2b6fb0; }
.tail { fill: #1f7f78; }
.bill { fill: #55516b; }
.legs { fill: none; stroke: #1c1b2b; stroke-width: 2.4; stroke-linecap: round; stroke-linejoin: round; }

.jaw { transform-origin: -28px -51px; }
.talking .jaw { animation: chatter 0.14s infinite alternate; }

@keyframes alight { from { opacity: 0; translate: 60px -50px; } }
@keyframes chatter { to { rotate: -26deg; } }
