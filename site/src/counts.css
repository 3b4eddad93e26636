.counts { padding: 1rem 1.1rem }
header { display: flex; align-items: center; justify-content: space-between; margin-bottom: 0.4rem }
h2 { margin: 0; font-size: 1.5rem }
small { display: block; color: var(--muted-foreground); font-size: 0.8rem; text-wrap: balance }

.towns { max-height: calc(100dvh - 10rem) }
.towns :global(table) { min-width: 0 }
.towns :global(:is(th, td)) { padding: 0.35rem 0.25rem; white-space: normal }
.towns :global(th) { background: var(--paper) }
.towns :global(tr) { --row-background: var(--paper) }
