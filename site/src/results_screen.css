.varieties {
  display: grid;
  grid-template-columns: repeat(auto-fill, minmax(min(19rem, 100%), 1fr));
  gap: 1rem;
  padding: 0;
  list-style: none;
}

.variety {
  --bouquet-size: 6rem;
  position: relative;
  display: grid;
  grid-template: auto 1fr / minmax(0, 1fr) auto;
  gap: 0.9rem 0.5rem;
  margin: 0;
}
.variety h2 { font-family: var(--font-heading); font-size: 1.35rem; overflow-wrap: anywhere }
.variety:hover { border-color: var(--primary) }
.variety a { color: inherit; text-decoration: none }
.variety a::after { content: ""; position: absolute; inset: 0 }
.variety > :global(svg) { grid-area: 1 / 2 / 3; align-self: end }

.promise { display: grid; gap: 0.35rem; align-content: start }
.promise p { margin: 0 }
.promise .row { --gap: 0.4rem; position: relative; justify-self: start }
.days { font: 700 2.75rem / 1.05 var(--font-heading); color: var(--primary-text) }
.days.unknown { font-size: 1.5rem; line-height: 2.9rem; color: var(--muted-foreground) }
.days.early { font-size: 1.75rem; font-weight: 400; color: var(--muted-foreground) }
.basis { color: var(--muted-foreground) }
.withdrawn { font-weight: 600 }

.recent { grid-column: 1 / -1; display: grid; gap: 0.2rem; padding-top: 0.75rem; border-top: 1px solid var(--border) }
.recent p { margin: 0 }
.recent strong { font: 700 1.2rem var(--font-heading) }
.fall { display: flex; align-items: center; gap: 0.4rem; color: var(--discard); font-weight: 600 }
