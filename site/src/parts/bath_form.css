.roomy { width: min(48rem, 100vw - 1.5rem); max-width: none }
form { max-width: none }
.fields { --field-width: 8.5rem }
.limits { --field-width: 5.5rem }
.row { --gap: 0.5rem 1.5rem }
legend { font-weight: 700 }
.dose { display: flex; flex-wrap: wrap; align-items: end; gap: 0.5rem; width: 100% }
.dose label { flex: 1 1 5rem; min-width: 0 }
.dose .product { flex: 3 1 14rem }
.dose .leaves { flex-basis: 8rem }
