/* These float, so that a button never moves just as it's being pressed. */
.alarms {
  position: fixed;
  inset: 0.4rem 0.4rem auto;
  z-index: 100;
  display: grid;
  gap: 0.4rem;
  width: fit-content;
  margin-inline: auto;
}

a, button { min-height: 2.8rem; box-shadow: 0 6px 24px #0006; font-size: 1.1rem; white-space: normal }

@media print {
  .alarms { display: none }
}
