.help {
  --wedges-width: 4.2rem;
  display: grid;
  grid-template-columns: repeat(auto-fit, minmax(min(18rem, 100%), 1fr));
  gap: 0.4rem 2rem;
  font: 1.03rem/1.35 var(--font-heading);
}

.wide { grid-column: 1 / -1; }
.feathered { --wedges-width: 6rem; display: flex; gap: 0.6rem; align-items: center; }
.lead { grid-column: 1 / -1; font-size: 1.15rem; }
h3 { margin: 0.6rem 0 0.3rem; color: var(--fox); font-size: 1.1rem; }
p + p { margin-top: 0.4rem; }

dl {
  display: grid;
  grid-template-columns: 4.5rem 1fr;
  gap: 0.4rem 0.6rem;
  margin: 0 0 0.6rem;
}

dt { font: inherit; font-style: italic; font-weight: 700; }
dd { margin: 0; }
.prizes { gap: 0.15rem 0.6rem; align-items: center; }
