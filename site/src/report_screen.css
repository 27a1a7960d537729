.findings { display: grid; grid-template-columns: 21rem minmax(0, 1fr); gap: 1rem }
.findings h2, .findings h3 { margin: 0 }
.findings h3 { margin-top: 0.5rem }
.no-recent { margin: 0; padding-top: 0.75rem; border-top: 1px solid var(--border) }
@media (max-width: 48rem) { .findings { grid-template-columns: minmax(0, 1fr) } }

/* The padding leaves room for the counts above the bars, the days below them, and the line's label
   to their left, where no count can be. */
.chart { flex: 1; display: grid; overflow-x: auto; padding: 1.4rem 0 1.8rem 2.75rem }
.plot {
  position: relative;
  display: flex;
  gap: 3px;
  min-height: 11rem;
  min-width: min-content;
  border-bottom: 1px solid var(--border);
  font-size: 0.78rem;
  font-variant-numeric: tabular-nums;
  print-color-adjust: exact;
}

/* Each day is wider than the chart's longest number, so that none runs into the next. */
.day { position: relative; flex: 1; min-width: calc(var(--digits) * 1ch + 0.4rem); color: var(--muted-foreground) }
.bar {
  position: absolute;
  inset: auto 0 0;
  border-radius: 0.3rem 0.3rem 0 0;
  background: color-mix(in oklab, var(--foreground) 13%, var(--card));
}
.promised .bar { background: color-mix(in oklab, var(--keep) 35%, var(--card)) }
.last .bar { background: var(--keep) }
.last { color: var(--primary-text); font-weight: 700 }
.count, .label { position: absolute; left: 50%; translate: -50% }
.count { bottom: 100% }
.label { top: calc(100% + 0.3rem) }

.threshold {
  position: absolute;
  inset: 20% 0 auto;
  z-index: 1;
  border-top: 1px dashed var(--foreground);
  pointer-events: none;
}
.threshold span { position: absolute; right: calc(100% + 0.3rem); translate: 0 -50%; font-weight: 600; white-space: nowrap }

.flaws { display: grid; grid-template-columns: auto 1fr auto; gap: 0.45rem 0.7rem; margin: 0; padding: 0 }
.flaws li { display: grid; grid-column: 1 / -1; grid-template-columns: subgrid; align-items: center; margin: 0 }
.track { display: flex; height: 0.45rem; border-radius: 1rem; background: var(--muted); print-color-adjust: exact }
.track span { border-radius: inherit; background: var(--discard) }
