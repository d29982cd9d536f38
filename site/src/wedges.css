.prizes {
  display: flex;
  gap: 0.2rem;
  align-items: center;
}

.feather {
  flex: none;
  width: calc(var(--wedges-width, 8rem) * 0.3);
}

.wedges {
  flex: none;
  width: var(--wedges-width, 8rem);
}

.missed {
  opacity: 0.22;
  filter: grayscale(1);
}
