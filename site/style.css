@import "stet/look";

@palette { color: #2b4590; gray: warm }

:root {
  --font-size: 16px;
  --radius: 10px;
  --denim: #1b2a52;
  --thread: #e9a23b;
  --copper: light-dark(#9a4f0c, #f0b45e);
  --fresh-water: #58b4e6;
  --held-water: light-dark(#2b4590, #6f83e0);
  --twill: repeating-linear-gradient(120deg, #ffffff0b 0 2px, #0000 2px 5px) var(--denim);
}

@media screen {
  .shell { background: light-dark(#f6f3ec, #11141c) }

  /* The bar is a waistband, with a row of stitches along its edge. */
  .shell > header {
    --stitches: repeating-linear-gradient(90deg, var(--thread) 0 8px, #0000 8px 13px);
    background: var(--stitches) 0 calc(100% - 4px) / 100% 2px no-repeat, var(--twill);
  }

  .shell > header a:is([aria-current], :hover):not(.brand) { background: #ffffff1f }
}

.shell > header { min-height: 4rem }
.brand svg { color: var(--thread) }
main.flow { max-width: 78rem }
main > .columns { --gap: 1.5rem; align-items: start }
h1 { font-size: 1.9rem; letter-spacing: -0.02em }
h1, h2, h3 { overflow-wrap: anywhere }

/* These are pressed with a wet glove. */
.large { min-height: 3.6rem; padding-inline: 1.5rem; font-size: 1.15rem; font-weight: 600 }
