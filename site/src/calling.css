.calling {
  display: grid;
  gap: 0.6rem;
  max-width: none;
}

fieldset {
  display: grid;
  gap: 0.7rem;
  min-width: 0;
  margin: 0;
  padding: 0;
  border: 0;
}

legend {
  margin-bottom: 0.6rem;
  padding: 0;
  font: 1.03rem/1.35 var(--font-heading);
}

.posed, .endings {
  display: flex;
  flex-wrap: wrap;
  gap: 0.6rem 0.35rem;
}

/* A word's radio button covers its tile unseen, and the tile shows its state. */
.posed label { padding-block: 0.45rem; opacity: 1; }
.posed input { position: absolute; inset: 0; width: 100%; height: 100%; margin: 0; opacity: 0; }

.posed label:has(:checked) {
  border-color: var(--ink);
  background: var(--ink);
  color: var(--paper);
  text-decoration: line-through;
}

.posed label:has(:focus-visible) { outline: 2px solid var(--fox); outline-offset: 3px; }
.heard { box-shadow: 0 4px 0 var(--heard); }
.saying { translate: 0 -0.3rem; box-shadow: 0 4px 10px #0004; }

.endings label {
  display: flex;
  flex: 1 1 14rem;
  gap: 0.5rem;
  align-items: center;
  padding: 0.55rem 0.7rem;
  border: 1px solid var(--rule);
  border-radius: 0.6rem;
  background: var(--paper);
}

.endings label:has(:checked) { border-color: var(--ink); box-shadow: 0 0 0 1px var(--ink); }
.picked { flex: 1 1 9rem; color: var(--faint-ink); }
button { min-width: 9rem; font-weight: 600; }
