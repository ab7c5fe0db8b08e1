.lines { display: grid; padding-block: 0.2em }
.lines:empty::after { content: "–" }
small { color: var(--muted-foreground) }
[data-column="water"], [data-column="doses"] b { white-space: nowrap }

@media print {
  [data-column="bath"], [data-column="doses"] { overflow-wrap: anywhere }
}
