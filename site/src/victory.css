/* It waits for the cheese to land. */
.victory {
  display: grid;
  grid-template-columns: minmax(0, 1fr);
  gap: 0.6rem;
  animation: arrive 0.5s 0.6s backwards;
}

header {
  display: flex;
  flex-wrap: wrap;
  gap: 0.6rem 1rem;
  align-items: center;
  padding: 0.8rem 1rem;
  border: 1px solid #ecc95f;
  border-radius: 0.7rem;
  background: #fff1c2;
}

hgroup { flex: 1 1 14rem; margin: 0; }
h2 { font-size: 1.45rem; }
.reward { color: var(--faint-ink); }

.start-over { justify-self: end; }

@keyframes arrive { from { opacity: 0; translate: 0 0.5rem; } }
