.lookout { position: absolute; inset: 0; border-radius: inherit; pointer-events: none }
.lookout:focus-visible { outline: 4px solid var(--seal); outline-offset: -4px }
.lookout:not(:focus-visible) p { display: none }

/* The bird's feet are at --x and --y. */
.marker { position: absolute; inset: 0; --left: calc(var(--x) + 1.3rem) }
.flipped { --left: calc(var(--x) - 1.3rem - 100%) }

.close-up {
  position: absolute;
  display: grid;
  justify-items: center;
  width: 8.5rem;
  padding: 0.5rem;
  border: 2px solid var(--ink);
  border-radius: 10px;
  background: var(--paper);
  box-shadow: 0 6px 16px rgb(20 20 50 / 0.35);
  font-size: 0.8rem;
  line-height: 1.25;
  text-align: center;

  /* It's beside the bird, or as near as the stage's edges allow. Here 100% is the card's own size. */
  translate:
    clamp(2px, var(--left), 100cqw - 100% - 2px)
    clamp(2px, var(--y) - 72%, 100cqh - 100% - 2px);
}

/* This is the arrow that points at the bird. */
.marker::before {
  content: "";
  position: absolute;
  top: calc(var(--y) - 1.1rem);
  left: calc(var(--x) + 0.4rem);
  border: 0.5rem solid transparent;
  border-right-color: var(--ink);
}

.flipped::before { left: calc(var(--x) - 1.4rem); scale: -1 1 }
