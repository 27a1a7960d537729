.desk { display: grid; grid-template-columns: minmax(0, 1fr); gap: 1rem; max-width: 46rem; margin-inline: auto; padding: 1rem }

.sheet {
  --ink: var(--primary-text);
  --bouquet-size: 8rem;
  display: flex;
  flex-direction: column;
  align-items: center;
  justify-content: space-between;
  gap: 1.5rem;
  padding: 2.5rem clamp(1rem, 6vw, 3.5rem);
  border: 0.4rem double var(--ink);
  background: #fffefa;
  color: var(--foreground);
  text-align: center;
  overflow-wrap: anywhere;
}
.sheet p, .sheet h1, .sheet h2, .sheet dl, .sheet dd { margin: 0 }
.sheet h1 { font: 400 1.35rem var(--font-heading); letter-spacing: 0.14em; text-transform: uppercase }
.sheet h2 { font: italic 700 2.1rem / 1.15 var(--font-heading) }
.subject, .finding { display: grid; gap: 0.35rem }
.crowded h2 { font-size: 1.5rem }
.certified { font: 700 4rem / 1.1 var(--font-heading); color: var(--ink) }

/* It's drawn with a border and words, since a printer leaves out backgrounds and may have no color. */
.sheet .stamp {
  display: inline-block;
  margin-top: 1rem;
  padding: 0.2rem 1.4rem;
  border: 2px solid;
  border-radius: 0.4rem;
  color: var(--ink);
  font-size: 1.2rem;
  font-weight: 700;
}
.void { --ink: var(--muted-foreground) }
.void .stamp { border-width: 4px; color: var(--discard); font-size: 2rem }

.dates { display: flex; flex-wrap: wrap; justify-content: center; gap: 0.75rem 3.5rem }
.dates dt { color: var(--muted-foreground); font-weight: 400 }
.dates dd { font: 700 1.15rem var(--font-heading); color: inherit }

.sheet footer { display: grid; gap: 0.75rem; padding-top: 1.25rem; border-top: 1px solid var(--border); font-size: 0.9rem }
.address { display: block; font-family: ui-monospace, monospace; font-size: 0.85rem; user-select: all }

.later { padding: 0.75rem 1rem; text-align: center; text-wrap: balance }
.later p { margin: 0 }
.later p:first-child { font-size: 1.05rem; font-weight: 600 }

@page certificate { size: A4; margin: 15mm }
@media print {
  .tools, .later { display: none }
  .desk { page: certificate; display: block; max-width: none; padding: 0 }
  /* This is short enough for US Letter too. */
  .sheet { --bouquet-size: 38mm; min-height: 245mm; gap: 4mm; padding: 12mm 14mm; background: none }
  .sheet.crowded { --bouquet-size: 20mm; padding-block: 8mm }
}
