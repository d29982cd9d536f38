.residents {
  --wedges-width: 4.2rem;
  display: grid;
  grid-template-columns: repeat(4, 1fr);
  gap: 0.6rem;
  margin: 0;
  padding: 0;
  list-style: none;
}

li { margin: 0; }

.residents a {
  display: grid;
  grid-template-rows: auto 1fr auto;
  gap: 0.3rem;
  justify-items: center;
  height: 100%;
  padding: 0.5rem 0.3rem 0.7rem;
  border: 2px solid transparent;
  border-radius: 0.8rem;
  background: var(--paper-shade);
  color: inherit;
  text-align: center;
  text-decoration: none;
}

.residents a:hover { background: var(--table); }
.residents a[aria-current] { border-color: var(--fox); }

.portrait { width: 8rem; max-width: 100%; }
.portrait > circle { fill: var(--paper); }
.name { font: 600 0.95rem/1.2 var(--font-heading); }
.strangers { flex: 1 1 16rem; color: var(--faint-ink); }

@media (max-width: 40rem) {
  .residents { grid-template-columns: repeat(2, 1fr); }
}
