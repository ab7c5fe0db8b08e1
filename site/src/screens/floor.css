.machines {
  display: grid;
  grid-template-columns: repeat(auto-fill, minmax(min(19rem, 100%), 1fr));
  gap: 1.5rem;
}

article {
  display: flex;
  flex-direction: column;
  overflow: hidden;
  border: 1px solid var(--border);
  border-radius: 18px;
  background: var(--card);
}

article > header {
  display: grid;
  grid-template-columns: 12rem;
  justify-content: center;
  gap: 1rem;
  margin: 0;
  padding: 1.5rem 1.5rem 2rem;
  text-align: center;
  background: var(--twill);
}

h2 { font-size: 1.3rem }
.state { display: grid; flex: 1; align-content: start; gap: 0.25rem; padding: 1.25rem }
.state strong { font-size: 1.4rem; font-variant-numeric: tabular-nums }
article > a { margin: 0 1.25rem 1.25rem; white-space: normal }
.invitation { --gap: 1rem 2rem; justify-content: space-between }
.invitation p { flex: 1 1 20rem }
