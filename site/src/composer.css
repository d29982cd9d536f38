.controls {
  display: flex;
  flex-direction: row;
  gap: 0.25rem;
  align-items: center;
  max-width: none;
}

.speak {
  min-width: 6rem;
  margin-left: auto;
  font-weight: 600;
}

@container (max-width: 40rem) {
  .speak { min-width: 4.6rem; }
  .ghost { padding-inline: 0.45rem; }
}
