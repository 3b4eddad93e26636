.sample { display: grid; grid-template-columns: repeat(5, minmax(0, 1fr)); gap: 0.3rem; justify-items: center }
.sample :global(canvas) { width: min(3.3rem, 100%); height: auto; padding: 0.15rem; border-radius: 8px; background: var(--desk) }
.sample :global(canvas:nth-child(-n + 2)) { background: var(--gold) }

.handbook { display: grid; gap: 0.8rem }
.handbook :is(h2, p, ul) { margin: 0 }
.handbook h2 { font-size: 1.5rem; outline: none }
.handbook button { justify-self: start }
