.tray {
  display: flex;
  flex-wrap: wrap;
  gap: 0.55rem 1.3rem;
}

.tiles {
  display: flex;
  flex-wrap: wrap;
  gap: 0.4rem 0.25rem;
  margin-top: 0.15rem;
}

.refused {
  opacity: 0.45;
  text-decoration: line-through;
}

/* A required word wears a crumb of cheese. */
.required::after {
  content: "";
  position: absolute;
  inset: -0.35rem -0.2rem auto auto;
  z-index: 1;
  width: 0.8rem;
  height: 0.8rem;
  border: 1.5px solid #8a5a00;
  border-radius: 50%;
  background: var(--cheese);
}

/* On a phone the groups stand side by side in columns, so that more of them fit under the speech. */
@container (max-width: 30rem) {
  .tray { column-gap: 0.4rem; }
  .group { flex: auto; }
  .eyebrow { letter-spacing: 0; }
  .tiles { display: grid; grid: repeat(3, 1fr) / auto-flow; }
}
