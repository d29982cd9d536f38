.overlay {
  width: 50rem;
  max-width: calc(100vw - 1rem);
  background: var(--paper);
  color: var(--ink);
}

h2 { font-size: 1.45rem; }
