.gossip {
  padding: 0.7rem 0.9rem;
  outline: none;
}

.told {
  max-height: 13rem;
  overflow-y: auto;
}

.told p {
  margin-bottom: 0.5rem;
  padding-bottom: 0.5rem;
  border-bottom: 1px solid var(--rule);
  font: 1rem/1.3 var(--font-heading);
}

footer {
  display: grid;
  grid-template-columns: 2.5rem 1fr auto;
  gap: 0.55rem;
  align-items: center;
}

small {
  color: var(--faint-ink);
  font-size: 0.75rem;
  line-height: 1.25;
}
