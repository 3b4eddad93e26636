/* Five columns only just fit a phone, so any cell may wrap, except between a swatch and its name. */
.colors :global(:is(th, td)) { white-space: normal }
.colors :global(td:first-child) { white-space: nowrap }

@media (max-width: 380px) {
  .colors :global(:is(th, td)) { padding-inline: 0.15rem }

  /* The two-word headings wrap first, which leaves room for a "101 of 341" on one line. */
  .colors :global(th:nth-child(2)) { width: 0 }
  .colors :global(th:nth-child(3)) { width: 4.5rem }
}
