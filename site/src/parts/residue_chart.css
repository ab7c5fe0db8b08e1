.chart { min-width: 0; break-inside: avoid; print-color-adjust: exact }
p, h3 { font-size: 0.875rem }
h3 { margin: 0; overflow-wrap: normal }

.rows {
  display: grid;
  grid-template-columns: auto 1fr;
  align-items: center;
  gap: 0.5rem 0.75rem;
  padding-top: 0.75rem;
  overflow-x: auto;
}

ol { display: flex; margin: 0; padding: 0; list-style: none; font-size: 0.75rem }
li { flex: 1 0 0; min-width: 2.2rem; margin: 0; text-align: center }
.axis { padding-top: 0.3rem; border-top: 1px solid var(--border); font-weight: 600 }
.point { display: flex; flex-direction: column-reverse }
.plot { position: relative; height: 3rem; border-bottom: 1px solid var(--border) }
.bar { position: absolute; inset: auto 14% 0; border-radius: 3px 3px 0 0; background: var(--residue) }
.over .bar { background: var(--residue-over) }
.ahead .bar { opacity: 0.4 }
.ahead .amount { color: var(--muted-foreground) }
.limit { position: absolute; inset-inline: 0; border-bottom: 2px solid; font-weight: 700; line-height: 1.15 }

@media print {
  .chart { min-width: min-content }
  .rows { overflow-x: visible }
  li { min-width: 3rem }
  .plot { height: 2rem }
}
