.lot { display: block }
details { border: 0; padding: 0 }
summary { gap: 0.4rem; padding: 0 }
summary::after { flex: none }
.strip { display: flex; flex-wrap: wrap; gap: 2px }
.tallies { margin: 0.4rem 0 0; padding: 0; list-style: none; font-size: 0.85rem }

.mark {
  display: inline-grid;
  place-items: center;
  width: 1.45rem;
  height: 1.45rem;
  border-radius: 0.35rem;
  font-size: 0.72rem;
  font-variant-numeric: tabular-nums;
  cursor: default;
  print-color-adjust: exact;
}
.keep { background: color-mix(in oklab, var(--keep) 24%, var(--background)) }
.undecided { background: color-mix(in oklab, #e8b530 45%, var(--background)); border-radius: 50% }
.unjudged { background: none; border: 1px dashed var(--muted-foreground); color: var(--muted-foreground) }
.discard { background: var(--discard); color: var(--on-verdict); font-weight: 600 }

.legend { display: flex; flex-wrap: wrap; gap: 0.4rem 1.2rem; font-size: 0.85rem }
.legend span { display: flex; align-items: center; gap: 0.4rem }
.legend .mark { width: 0.9rem; height: 0.9rem }
