@import "stet/look";

@palette { color: #2b4590 }

:root {
  --font-size: 16px;
  --radius: 10px;
  --denim: #1b2a52;
  --thread: #e9a23b;
  --copper: light-dark(#9a4f0c, #f0b45e);
  --fresh-water: #58b4e6;
  --held-water: light-dark(#2b4590, #6f83e0);
  --residue: light-dark(#7f9be0, #4660b8);
  --residue-over: light-dark(#eda644, #96590f);
  --twill: repeating-linear-gradient(120deg, #ffffff0b 0 2px, #0000 2px 5px) var(--denim);
}

@media screen {
  .shell { background: light-dark(#f6f3ec, #0b0f1a) }

  /* The bar is a waistband, with a row of stitches along its edge. */
  .shell > header {
    --stitches: repeating-linear-gradient(90deg, var(--thread) 0 8px, #0000 8px 13px);
    background: var(--stitches) 0 calc(100% - 4px) / 100% 2px no-repeat, var(--twill);
  }

  /* On a phone the links are a bar of their own. */
  .shell > header nav { --background: var(--denim); --card: var(--denim) }
  .shell > header a:is([aria-current], :hover):not(.brand, .go) { background: #ffffff1f }
}

.shell > header { --muted-foreground: #c3cdea; min-height: 4rem }
.brand svg, nav [aria-current] svg { color: var(--thread) }
main.flow { max-width: 78rem }
main :where(.stack, .row, .prompt, .state) > :where(h2, h3, p, ul) { margin-block: 0 }
main > .columns { --gap: 1.5rem; align-items: start }
h1 { font-size: 1.9rem; letter-spacing: -0.02em }
h1, h2, h3 { overflow-wrap: anywhere }

.fields {
  display: grid;
  grid-template-columns: repeat(auto-fit, minmax(min(var(--field-width, 12rem), 100%), 1fr));
  align-items: end;
  gap: 0.75rem 1rem;
}

/* These are pressed with a wet glove. */
.large { min-height: 3.6rem; padding-inline: 1.5rem; font-size: 1.15rem; font-weight: 600 }

form > button.large { width: 100% }

/* These are for the denim panel that has the prompts. */
.go { border-color: transparent; background: var(--thread); color: #201303; font-size: 1.35rem }
.go:hover { background: #f5b657 }
.quiet { border: 1px solid #fff5; background: #ffffff10; font-weight: 500; white-space: normal }
.quiet:hover { background: #fff2 }
.detail { color: #d5ddf2; font-size: 1.15rem }

/* On a phone the lesser buttons share a line, so that they stay above the bottom bar. */
@media (max-width: 44rem) {
  .quiet { flex: 1 1 7rem; padding-inline: 0.5rem; font-size: 1rem; line-height: 1.2 }
}

.caution {
  padding: 0.6rem 0.9rem;
  border-radius: var(--radius);
  background: #fbe7c4;
  color: #4a2a02;
  font-weight: 500;
}

@page { margin: 12mm }

/* A usual batch record fits on one sheet. */
@media print {
  :root { --font-size: 10.5px; --spacing: 2.5px; font-size: 10.5px }
  .shell > header { display: none }

  /* A browser repeats a table's heading on every sheet, and leaves room for it. */
  main:has(> .sheet-heading) { display: table; table-layout: fixed; width: 100% }

  /* Padding that ran over would get a sheet to itself, with no heading. */
  main:has(> .sheet-heading) { padding-bottom: 0 }
  tr { break-inside: avoid }
}
