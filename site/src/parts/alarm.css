/* These hang below the top bar, however tall that is. They float, so that a button never moves just
   as it's being pressed. */
.alarms {
  position: absolute;
  inset: calc(100% + 0.2rem) 0.4rem auto;
  z-index: 100;
  display: grid;
  gap: 0.4rem;
  width: fit-content;
  margin-inline: auto;
}

.alarms > .go { min-height: 2.8rem; box-shadow: 0 6px 24px #0006; font-size: 1.1rem; white-space: normal }
