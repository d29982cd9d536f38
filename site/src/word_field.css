.word-field {
  flex: 0 1 11rem;
  min-width: 0;
}

.word-field :global(input) {
  width: 100%;
  min-width: 0;
  background: none;
}

/* A suggestion under the pointer mustn't look like the highlighted one. */
.word-field :global([role="option"]:hover:not([aria-selected="true"])) {
  background: none;
  text-decoration: underline;
}
