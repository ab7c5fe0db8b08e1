.chart { min-width: 0; break-inside: avoid; print-color-adjust: exact }
p, h3 { font-size: 0.875rem }
h3 { margin: 0; overflow-wrap: normal }

/* Each bath's column is at least as wide as its longest figure. */
.rows {
  display: grid;
  grid-template-columns: max-content repeat(var(--columns), minmax(max-content, 1fr));
  align-items: center;
  row-gap: 0.5rem;
  padding-top: 0.75rem;
  overflow-x: auto;
}

/* The names stay in sight as the bars are scrolled. */
h3, small {
  position: sticky;
  left: 0;
  z-index: 1;
  display: flex;
  align-items: center;
  align-self: stretch;
  padding-right: 0.75rem;
  background: var(--card);
  box-shadow: 0 -0.75rem var(--card);
}

/* A figure fades where it's cut, so that part of it isn't read as the whole. */
.has-earlier :is(h3, small)::after {
  content: "";
  position: absolute;
  inset: -0.5rem auto 0 100%;
  width: 1.5rem;
  background: linear-gradient(to right, var(--card), #0000);
}

.has-later { mask-image: linear-gradient(to left, #0003, #000 1.5rem) }
.more { display: flex; margin: 0; font-weight: 600 }
.more span { display: flex; align-items: center; gap: 0.3rem }
.later { margin-left: auto }

ol {
  display: grid;
  grid-column: 2 / -1;
  grid-template-columns: subgrid;
  margin: 0;
  padding: 0;
  list-style: none;
  font-size: 0.75rem;
}

li { min-width: 2.2rem; margin: 0; text-align: center }
.amount, .limit { padding-inline: 0.3rem; white-space: nowrap }
.axis { padding-top: 0.3rem; border-top: 1px solid var(--border); font-weight: 600 }
.point { display: flex; flex-direction: column-reverse }
.plot { position: relative; display: grid; grid-template-rows: 100%; align-items: end; height: 3rem; border-bottom: 1px solid var(--border) }
.bar { position: absolute; inset: auto 14% 0; border-radius: 3px 3px 0 0; background: var(--residue) }
.over .bar { background: var(--residue-over) }
.ahead .bar { opacity: 0.4 }
.ahead .amount { color: var(--muted-foreground) }
.limit { position: relative; border-bottom: 2px solid; font-weight: 700; line-height: 1.15 }

@media print {
  .chart { min-width: min-content }
  .rows { overflow-x: visible; mask-image: none }
  .more, .has-earlier :is(h3, small)::after { display: none }
  li { min-width: 3rem }
  .plot { height: 2rem }
}
