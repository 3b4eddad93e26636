.close-up {
  position: absolute;
  display: grid;
  justify-items: center;
  width: 8.5rem;
  padding: 0.5rem;
  border: 2px solid var(--ink);
  border-radius: 10px;
  background: var(--paper);
  box-shadow: 0 6px 16px rgb(20 20 50 / 0.35);
  font-size: 0.8rem;
  line-height: 1.25;
  text-align: center;
  translate: 1.3rem -72%;
  pointer-events: none;
}

/* This is the arrow that points at the bird. */
.close-up::after {
  content: "";
  position: absolute;
  top: calc(72% - 1.1rem);
  right: 100%;
  border: 0.5rem solid transparent;
  border-right-color: var(--ink);
}

.flipped { translate: calc(-100% - 1.3rem) -72% }
.flipped::after { right: auto; left: 100%; scale: -1 1 }
