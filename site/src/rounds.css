.rounds {
  margin: 0;
  padding: 0;
  list-style: none;
}

li {
  display: grid;
  grid-template-columns: 1.5rem minmax(0, 1fr);
  margin: 0;
  padding: 0.45rem 0;
  border-top: 1px solid #cfdfe5;
}

.said { font: 1.03rem/1.35 var(--font-heading); }
.mine { border-bottom: 2px solid var(--ink); }
.hers { color: var(--refused); font-weight: 700; text-decoration: line-through 1px; }
small { grid-column: 2; color: var(--faint-ink); font-size: 0.82rem; }
