.tools { display: flex; flex-wrap: wrap; align-items: center; gap: 0.3rem 0.6rem }

.bands { display: grid; grid-template-columns: repeat(5, minmax(0, 3.1rem)) 2.3rem; gap: 0; margin: 0; padding: 0 0 0.3rem; border: 0 }
.bands legend { margin-bottom: 0.6rem; padding: 0; font-size: inherit; font-weight: 400 }

/* Each choice is drawn as the ring that goes on the bird's leg. */
.bands input {
  appearance: none;
  width: 2.3rem;
  height: 2.3rem;
  margin: 0;
  border: 0.6rem solid;
  border-radius: 50%;
  background: none;
  cursor: pointer;
}

.bands input:checked { box-shadow: 0 0 0 2px var(--paper), 0 0 0 4px var(--ink) }
.bands input:focus-visible { outline: 2px solid var(--seal); outline-offset: 5px }

.beads { display: flex; flex-wrap: wrap; gap: 3px }
.beads p { flex-basis: 100% }
.bead { display: flex; flex-direction: column; width: 13px; height: 13px; overflow: hidden; border-radius: 50%; background: #ddd6c6 }
.bead span { flex: 1 }

#orders { outline: none }
