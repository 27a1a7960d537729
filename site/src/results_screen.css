.varieties {
  display: grid;
  grid-template-columns: repeat(auto-fill, minmax(min(19rem, 100%), 1fr));
  gap: 1rem;
  padding: 0;
  list-style: none;
}

.variety {
  --bouquet-size: 6rem;
  position: relative;
  display: grid;
  grid-template: auto 1fr / minmax(0, 1fr) auto;
  gap: 0.9rem 0.5rem;
  margin: 0;
}
.variety h2 { font-family: var(--font-heading); font-size: 1.35rem; overflow-wrap: anywhere }
.variety:hover { border-color: var(--primary) }
.variety a { color: inherit; text-decoration: none }
.variety a::after { content: ""; position: absolute; inset: 0 }
.variety > :global(svg) { grid-area: 1 / 2 / 3; align-self: end }

.promise { display: grid; gap: 0.35rem; align-content: start }
.promise p { margin: 0 }
.promise .row { --gap: 0.4rem; position: relative; justify-self: start }
.days { font: 700 2.75rem / 1.05 var(--font-heading); color: var(--primary-text) }
.days.unknown { font-size: 1.5rem; line-height: 2.9rem; color: var(--muted-foreground) }
.basis { color: var(--muted-foreground) }
.withdrawn { font-weight: 600 }
