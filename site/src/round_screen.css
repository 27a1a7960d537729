.round-progress {
  position: sticky;
  top: 3.25rem;
  z-index: 1;
  display: flex;
  align-items: center;
  gap: 1rem;
  padding-block: 0.6rem;
  background: var(--background);
  white-space: nowrap;
}
.round-progress p { margin: 0 }
.round-progress progress { flex: 1; min-width: 0 }

.ballots {
  display: grid;
  grid-template-columns: repeat(auto-fill, minmax(16.5rem, 1fr));
  gap: 0.9rem;
  padding: 0;
  list-style: none;
}

.ballot {
  display: grid;
  grid-template-columns: auto 1fr;
  align-items: center;
  gap: 0.6rem 1rem;
  margin: 0;
  padding: 0.9rem 1rem 0.6rem;
  scroll-margin-top: 8rem;
}
.ballot h2 { font-family: var(--font-heading); font-size: 1.6rem }
.kept { background: color-mix(in oklab, var(--keep) 7%, var(--card)) }
.discarded { background: color-mix(in oklab, var(--discard) 7%, var(--card)) }

.choices { grid-column: 1 / -1; display: grid; grid-template-columns: 1fr 1fr; gap: 0.5rem }
.choices button { min-height: 2.9rem }
.choices [aria-pressed=true] { color: var(--on-verdict); border-color: transparent }
.keep[aria-pressed=true] { background: var(--keep) }
.discard[aria-pressed=true] { background: var(--discard) }

/* This row keeps its height, so that a vote doesn't move the next vase's buttons under a thumb. */
.afterthoughts { grid-column: 1 / -1; display: flex; align-items: center; gap: 0.75rem; height: 2.75rem }
.afterthoughts select { flex: 1; min-width: 0 }
.afterthoughts .link { margin-inline-start: auto; white-space: nowrap }
