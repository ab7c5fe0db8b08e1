.baths { background: var(--card) }
.lines { display: grid; padding-block: 0.2em }
small { color: var(--muted-foreground) }
[data-column="water"], [data-column="doses"] b { white-space: nowrap }
