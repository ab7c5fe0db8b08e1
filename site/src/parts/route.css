ol { margin: 0 -0.6rem; padding: 0; list-style: none; counter-reset: bath }

li {
  display: grid;
  grid-template-columns: auto 1fr minmax(7rem, 26%);
  align-items: start;
  gap: 0.75rem;
  padding: 0.6rem;
  border-radius: var(--radius);
  counter-increment: bath;
}

li::before {
  content: counter(bath);
  display: grid;
  place-content: center;
  width: 1.8rem;
  height: 1.8rem;
  border: 2px solid var(--held-water);
  border-radius: 50%;
  font-size: 0.85rem;
  font-weight: 600;
}

li.added::before { border: 2px dashed var(--copper) }
li.added h3 { color: var(--copper) }
li.done::before { content: "✓"; background: var(--held-water); color: white; border: 0 }
li.done { color: var(--muted-foreground) }
li[aria-current] { background: light-dark(#e6ecfb, #232e52) }

h3 { font-size: 1rem }
.description, .doses { display: flex; flex-wrap: wrap; align-items: baseline; gap: 0 0.75rem }
.doses { flex-basis: 100%; font-size: 0.875rem; overflow-wrap: anywhere }
b { white-space: nowrap }
.badge { height: auto; white-space: normal }
.water { text-align: end; font-variant-numeric: tabular-nums }
.bar { display: flex; height: 0.5rem; overflow: hidden; border-radius: 1rem; background: var(--muted) }
.held { background: var(--held-water) }
.fresh { background: var(--fresh-water) }
.key { display: inline-block; width: 0.7em; height: 0.7em; margin-inline-end: 0.4em; border-radius: 2px }
