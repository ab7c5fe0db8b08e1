.panel {
  display: grid;
  grid-template-columns: minmax(9rem, 26%) minmax(0, 1fr);
  align-items: center;
  gap: 1rem 3rem;
  min-height: 24rem;
  padding: 2rem 2.5rem;
  border-radius: 22px;
  outline: 2px dashed #e9a23b99;
  outline-offset: -10px;
  background: var(--twill);
}

.columns { --column-width: 26rem }
.prompt { display: grid; gap: 0.6rem }
.go { justify-self: start; margin-top: 1rem }
.progress { color: var(--thread); font-size: 1.15rem; font-weight: 600; overflow-wrap: anywhere }

.instruction {
  font-size: clamp(2.3rem, 6vw, 4.2rem);
  line-height: 1.05;
  letter-spacing: -0.03em;
  font-variant-numeric: tabular-nums;
}

@media (max-width: 44rem) {
  .panel { grid-template-columns: minmax(0, 1fr); padding: 1.5rem }
  .drum { width: 5rem; justify-self: center }
}
