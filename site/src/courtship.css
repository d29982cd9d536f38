.courtship {
  display: grid;
  grid-template-columns: minmax(0, 1fr);
  gap: 1rem;
}

aside {
  display: flex;
  flex-direction: column;
  gap: 1rem;
}

/* Beside the stage, the notebook takes the stage's height and scrolls. */
@media (width > 62rem) {
  .courtship { grid-template-columns: minmax(0, 1fr) 20.5rem; }
  aside { contain: size; }

  /* A win makes the stage taller than the window, so the notebook follows the fox down it. */
  .won aside { position: sticky; top: 0.5rem; max-height: calc(100dvh - 1rem); }
}

.stage {
  position: relative;
  container-type: inline-size;
  overflow: clip;
}

.desk {
  display: grid;
  grid-template-columns: minmax(0, 1fr);
  gap: 0.65rem;
  outline: none;
  padding: 0.75rem 1.1rem 1.1rem;
}

.narration {
  font: 1.15rem/1.3 var(--font-heading);
  overflow-wrap: anywhere;
}

/* The reward comes between her and the tiles, so her answer stays in view. */
.won .narration {
  position: sticky;
  top: 0;
  z-index: 1;
  margin: -0.4rem;
  padding: 0.4rem;
  background: var(--paper);
  box-shadow: 0 5px 5px -5px #5b3a1440;
}

/* It mustn't cover whatever the page has scrolled to. */
.won .desk :global(*) { scroll-margin-top: 4.5rem; }

.study { padding-top: 0.7rem; border-top: 1px solid var(--rule); }

.narration.offended, .narration.wrong-call { color: var(--refused); }
.narration.pleased, .narration.singing, .narration.right-call { color: var(--heard); }

/* Two lines are kept for the narration, so that the tiles don't move under a finger. */
@container (max-width: 40rem) {
  .desk { padding-inline: 0.7rem; }
  .narration { box-sizing: content-box; min-height: 2.6em; font-size: 1rem; }
}
