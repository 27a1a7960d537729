@import "stet/look";

/* The build works out the page's colors from this leaf green. */
@palette { color: #2f6b45; gray: warm }

:root {
  --keep: light-dark(#2f7549, #79c594);
  --discard: light-dark(#a8432f, #f09580);
  --undecided: light-dark(#8a6414, #e3bd66);
  --on-verdict: light-dark(#fff, #15130f);
  --radius: 0.7rem;
  --font-heading: "Iowan Old Style", "Palatino Linotype", Palatino, Georgia, serif;
}

.brand { font-family: var(--font-heading); font-size: 1.15rem; white-space: nowrap }
.me { display: flex; align-items: center; gap: 0.5rem; color: inherit; text-decoration: none }
.titled { display: flex; align-items: center; gap: 1rem; margin-inline-end: auto; overflow-wrap: anywhere }
.short-form { max-width: 30rem }
[role=combobox] { width: 100% }

@media print { .shell > header { display: none } }

.sign-in { width: 100%; max-width: 24rem; margin-inline: auto }
.signed-out { visibility: hidden }
.sign-in-again { width: 26rem; border: 0; background: none; box-shadow: none }
.sign-in-again[open] { display: grid; gap: 1rem }
.sign-in-again > .row { order: -1 }
.sign-in-again::backdrop { background: var(--background) }
