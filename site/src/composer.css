.controls {
  display: flex;
  flex-direction: row;
  gap: 0.25rem;
  align-items: center;
  max-width: none;
}

.word-field {
  flex: 0 1 11rem;
  min-width: 0;
}

.word-field :global(input) {
  width: 100%;
  min-width: 0;
  background: none;
}

/* A suggestion under the pointer mustn't look like the highlighted one. */
.word-field :global([role="option"]:hover:not([aria-selected="true"])) {
  background: none;
  text-decoration: underline;
}

.speak {
  min-width: 6rem;
  margin-left: auto;
  font-weight: 600;
}

@container (max-width: 40rem) {
  .speak { min-width: 4.6rem; }
  .ghost { padding-inline: 0.45rem; }
}
