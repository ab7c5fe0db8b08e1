.end { margin-inline-start: auto }
.columns { --column-width: 24rem }

/* This is the leather patch from the back of a pair of jeans. */
.facts {
  display: grid;
  grid-template-columns: repeat(auto-fill, minmax(max(7.5rem, 17%), 1fr));
  gap: 1rem;
  padding: 1.5rem 1.75rem;
  border-radius: 14px;
  outline: 1.5px dashed #8a5a22;
  outline-offset: -8px;
  background: #ecd3a8;
  color: #38220a;
}

.facts > div { display: block; padding: 0; border: 0 }
dt { color: #6b4416; font-size: 0.875rem }
dd { margin: 0; font-weight: 600; overflow-wrap: anywhere }
.remarks { min-height: 3rem; white-space: pre-wrap; overflow-wrap: anywhere }

@media screen {
  .paper-only { display: none }
}

@media print {
  .screen-only { display: none }
  .sheet-heading { display: table-header-group; break-inside: avoid }
  .sheet-heading p { max-width: none; margin: 0 0 1rem; font-weight: 600; overflow-wrap: anywhere }
  .facts { background: none }
  .signatures { display: flex; gap: 3rem; padding-top: 3rem; break-inside: avoid }
  .signatures span { flex: 1; border-top: 1px solid }
}
