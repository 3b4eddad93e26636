blockquote { margin: 0; padding: 0 0 0 0.7rem; border-left: 3px solid var(--gold); color: inherit; font-size: 0.8rem }
q { font: italic 1rem / 1.25 var(--font-heading) }
cite { font-style: normal; white-space: nowrap }
