/* This grid matches the cells in art/geometry.stet, and --unit is one of the picture's units. */
.squares {
  --unit: calc(100cqw / 960);
  position: absolute;
  inset: calc(60 * var(--unit)) 0 0;
  display: grid;
  grid-template: repeat(3, 1fr) / repeat(4, 1fr);
  font-size: max(10.5px, 14.5 * var(--unit));
}

.square { position: relative; width: 100%; height: 100%; padding: 0; border-radius: 12px; background: none; font: inherit }
.square:focus-visible { outline: 3px solid var(--ink); outline-offset: -3px }

.sign {
  position: absolute;
  bottom: 2%;
  left: 50%;
  translate: -50%;
  padding: 0.1em 0.7em;
  border: 1.5px solid var(--paper);
  border-radius: 5px;
  background: #2f4670;
  color: var(--paper);
  font-weight: 700;
  line-height: 1.3;
  white-space: nowrap;
}

[aria-pressed="true"] .sign, .tally { border-color: var(--ink); background: var(--gold); color: var(--ink) }
.square .sign.watched { background: var(--mint) }

/* The notes end above the sign, which stops shrinking with the picture. If need be they grow upward. */
.notes { position: absolute; inset: auto 0 max(14%, 2% + 19px); min-height: 34%; display: grid; place-content: center; color: #54482f; text-align: left; line-height: 1.3 }
.notes:has(.visit:nth-child(4)) { font-size: calc(13 * var(--unit)); line-height: 1.05 }
.visit :global(svg) { display: inline-block; width: 0.85em; height: 0.85em; vertical-align: -0.08em }

@media (hover: hover) {
  button.square:hover { background: rgb(255 250 240 / 0.25) }
}

@media (max-width: 560px) {
  .squares { --unit: calc(100cqw / 720); grid-template: repeat(4, 1fr) / repeat(3, 1fr); grid-auto-flow: column }
  .tally { bottom: -2.5%; padding: 0 0.3em; font-size: min(1em, 23.5 * var(--unit)); line-height: 1.15 }

  /* A spotter may see over a hundred birds, so its sign needs room for more digits. */
  .tally.watched { font-size: min(1em, 22.5 * var(--unit)); letter-spacing: -0.025em }

  /* There's only room for a square's last three visits. */
  .notes { min-height: 28% }
  .visit { font-size: calc(17 * var(--unit)); line-height: 1.1 }
  .visit:nth-last-child(n + 4 of .visit) { display: none }
}
