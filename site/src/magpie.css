.magpie {
  display: grid;
  grid-template-columns: minmax(0, 1fr);
  gap: 0.6rem;
  padding: 0.8rem 1rem;
  border: 1px solid #b5cbd6;
  border-radius: 0.7rem;
  outline: none;
  background: #eef5f6;
}

h3 { font-size: 1.2rem; }
h4 { margin: 0; }
p { font: 1.03rem/1.35 var(--font-heading); }

.offer {
  display: flex;
  flex-wrap: wrap;
  gap: 0.6rem 1rem;
  align-items: center;
}

.offer > :first-child { flex: 1 1 20rem; }
.row { --gap: 0.5rem; }

.secrets {
  margin: 0;
  padding-left: 1.1rem;
  color: var(--faint-ink);
  font: 1.03rem/1.35 var(--font-heading);
}

.quirk { color: var(--ink); }
.quirk::marker { color: var(--fox); }

@container (max-width: 40rem) {
  .magpie { padding-inline: 0.6rem; }
}
