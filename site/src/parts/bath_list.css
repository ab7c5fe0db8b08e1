.summary { display: flex; flex: 1; align-items: center; gap: 0.5rem; min-width: 0 }
.description { display: grid; flex: 1; gap: 0.2rem; padding-block: 0.4rem; overflow-wrap: anywhere }
