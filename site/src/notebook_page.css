.notebook {
  display: flex;
  flex: 1;
  flex-direction: column;
  min-height: 11rem;
  overflow: hidden;
}

header {
  display: flex;
  flex-wrap: wrap;
  align-items: baseline;
  justify-content: space-between;
  padding: 0.8rem 1rem 0.6rem;
  border-bottom: 3px double var(--rule);
}

h2 { font-size: 1.2rem; }

.sheet { overflow-y: auto; outline-offset: -2px; }

.advice {
  display: grid;
  gap: 0.45rem;
  justify-items: start;
  padding: 0.9rem 1rem;
}

.advice p {
  margin-bottom: 0.5rem;
  font: 1.05rem/1.35 var(--font-heading);
}

.opener { font: italic 1.05rem var(--font-heading); }

ol {
  margin: 0;
  padding: 0;
  list-style: none;
}

li {
  margin: 0;
  border-bottom: 1px solid #eadfc4;
}

.entry {
  display: grid;
  grid-template-columns: 1.5rem 1fr;
  gap: 0;
  align-items: start;
  width: 100%;
  padding: 0.45rem 1rem;
  border-radius: 0;
  opacity: 1;
  outline-offset: -2px;
  text-align: start;
}

.entry:enabled:hover { background: var(--paper-shade); }
.words { font: 1.03rem/1.3 var(--font-heading); }
del { color: var(--refused); font-weight: 700; text-decoration-thickness: 1px; }
small { grid-column: 2; color: var(--faint-ink); font-size: 0.75rem; }

@media (max-width: 62rem) {
  .sheet { max-height: 24rem; }
}
