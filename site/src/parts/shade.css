.swatches {
  display: grid;
  grid-template-columns: repeat(3, minmax(0, 1fr));
  gap: 0.5rem;
  margin-top: 1rem;
}

/* Each answer is a swatch of denim in that shade. */
button {
  display: grid;
  place-content: center;
  min-height: 6rem;
  padding: 0.5rem;
  border: 2px solid #fff6;
  border-radius: var(--radius);
  background: repeating-linear-gradient(120deg, #ffffff14 0 2px, #0000 2px 5px) var(--shade);
  color: white;
  text-align: center;
}

button:hover { border-color: var(--thread) }
b { font-size: clamp(1rem, 3vw, 1.35rem) }
span { font-size: clamp(0.85rem, 2.5vw, 1rem) }
[data-shade="too_dark"] { --shade: #0c1533 }
[data-shade="matches"] { --shade: #365da8 }
button[data-shade="too_light"] { --shade: #a9c4e8; color: #0c1533 }
