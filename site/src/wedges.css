.wedges {
  flex: none;
  width: var(--wedges-width, 8rem);
}

.missed {
  opacity: 0.22;
  filter: grayscale(1);
}
