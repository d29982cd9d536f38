.plaque {
  display: flex;
  flex-wrap: wrap;
  gap: 0.65rem 1rem;
  padding: 0.8rem 1rem 0.9rem;
  border-bottom: 1px solid var(--rule);
}

.plaque > :first-child { flex: 1 1 16rem; }

h2 {
  font-size: 1.45rem;
  line-height: 1.2;
}

.rumor {
  margin-top: 0.15rem;
  font: italic 1rem/1.3 var(--font-heading);
}

ul {
  display: flex;
  flex-wrap: wrap;
  gap: 0.35rem;
  margin: 0.4rem 0 0;
  padding: 0;
}

.tick {
  position: absolute;
  inset: -0.4rem -0.25rem auto auto;
  display: flex;
  padding: 0.12rem;
  border-radius: 50%;
  background: var(--heard);
  color: white;
}

.tick :global(svg) {
  width: 0.75rem;
  height: 0.75rem;
  stroke-width: 4;
}

/* Where the picture is wide enough, the plaque hangs in its empty sky. */
@container (min-width: 48rem) {
  .plaque {
    position: absolute;
    inset: 1rem auto auto 1rem;
    width: 18.5rem;
    border: 0;
    border-radius: 0.7rem;
    background: var(--paper);
    box-shadow: 0 2px 10px #0002;
  }
}
