/* Three figures don't fit in a row, so the two guesses go side by side below the number banded. */
.paired { display: grid; grid-template-columns: repeat(2, minmax(0, 1fr)); gap: 0.4rem 0.75rem }
.paired > :first-child { grid-column: 1 / -1 }

.topic { display: grid; grid-template-columns: minmax(0, 1fr); gap: 0.5rem; margin: 0; padding: 0 }
.regulars { display: grid; grid-template-columns: repeat(4, minmax(0, 1fr)); gap: 0.4rem; margin: 0; padding: 0 }
.regulars li { display: grid; grid-template: auto 1fr auto / minmax(0, 1fr); justify-items: center; margin: 0; font-size: 0.78rem; line-height: 1.25; text-align: center }
.regulars :global(canvas) { max-width: 100%; height: auto }

@media (max-width: 380px) {
  .paired dt { letter-spacing: 0.02em; white-space: normal }
  .paired small { display: block }
}

/* A touch screen's text is larger, and its five tabs need about 400 px to keep their usual gaps. */
@media (max-width: 430px) {
  .topics { justify-content: space-between; gap: 0 }
}
