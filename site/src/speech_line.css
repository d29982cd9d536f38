.speech-line {
  position: relative;
  /* There's room for a second row, so that the tray stays still while most speeches are built. */
  min-height: 5.95rem;
  padding: 0.55rem 0 0.55rem 0.75rem;
  border: 1px solid var(--rule);
  border-radius: 0.7rem;
  outline: none;
  background: var(--paper-shade);
  box-shadow: inset 0 2px 4px #5b3a1418;
}

.placeholder {
  position: absolute;
  inset: 0.85rem 1rem auto;
  color: var(--faint-ink);
  font: italic 1.05rem var(--font-heading);
}

.gap {
  display: inline-block;
  vertical-align: middle;
  width: 0.75rem;
  height: 2rem;
  min-height: 0;
  padding: 0;
  border-radius: 0;
  background: linear-gradient(var(--bar, transparent) 0 0) center / 2px 90% no-repeat;
  cursor: text;
}

.gap.leading { margin-left: -0.75rem; }
.gap:hover { --bar: #c9b48c; }
.gap.caret { --bar: var(--fox); }

.heard { box-shadow: 0 4px 0 var(--heard); }
.saying { translate: 0 -0.3rem; box-shadow: 0 4px 10px #0004; }
.wasted { opacity: 0.45; }

.refused {
  box-shadow: 0 4px 0 var(--refused);
  color: var(--refused);
  text-decoration: line-through;
}

/* This gives way to the focus ring, which is an outline too. */
.selected:not(:focus-visible) {
  outline: 2px dashed var(--refused);
  outline-offset: 2px;
}

/* The sortable list's rows lose their cards, so that the tiles read as a sentence. */
.speech-line :global(ul.sortable) {
  gap: 0.6rem 0;
  min-height: 0;
}

.speech-line :global(ul.sortable > li) {
  gap: 0;
  padding: 0;
  border: 0;
  background: none;
  box-shadow: none;
}

/* A pointer drags the tile itself, so its handle shows only when the keyboard gets there. */
.speech-line :global(ul.sortable button:not(.tile, .gap, :focus-visible)) {
  position: absolute;
  opacity: 0;
  pointer-events: none;
}
