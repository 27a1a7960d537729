.room {
  display: grid;
  grid-template-columns: minmax(0, 1fr) 17rem;
  align-items: start;
  gap: 2.5rem;
  margin-top: 2rem;
}
.room section { display: grid; gap: 0.75rem; margin: 0; padding: 0; border: 0 }
.room h2 { margin: 0 }
aside { display: grid; gap: 2rem; --bouquet-size: 1.9rem }
aside li { align-items: center }
@media (max-width: 52rem) { .room { grid-template-columns: minmax(0, 1fr) } }

.shelves {
  display: grid;
  grid-template-columns: repeat(auto-fill, minmax(10.5rem, 1fr));
  gap: 0.75rem;
  margin: 0;
  padding: 0;
  list-style: none;
}

.tile {
  --bouquet-size: 3rem;
  position: relative;
  display: grid;
  grid-template-columns: auto minmax(0, 1fr);
  gap: 0.4rem 0.7rem;
  margin: 0;
  padding: 0.8rem;
}
.tile:hover { border-color: var(--primary) }
.tile.discard { background: color-mix(in oklab, var(--discard) 8%, var(--card)) }
.about * { margin: 0 }
.about p { overflow: hidden; text-overflow: ellipsis; white-space: nowrap }
.about a { color: inherit; text-decoration: none }
.about a::after { content: ""; position: absolute; inset: 0 }

.votes {
  grid-column: 1 / -1;
  display: flex;
  height: 0.35rem;
  overflow: hidden;
  border-radius: 1rem;
  background: var(--muted);
}
.keeps { background: var(--keep) }
.discards { background: var(--discard) }

.tally { grid-column: 1 / -1; color: var(--muted-foreground) }
.discard .tally { color: var(--discard); font-weight: 600 }
