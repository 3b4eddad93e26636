@import "stet/look";

@palette { color: #b23f2c; gray: warm }

:root {
  --ink: #252c42;
  --paper: #fffaf0;
  --desk: #f3ead6;
  --rule: #dccfb2;
  --seal: #b23f2c;
  --gold: #ffd15c;
  --mint: #a5e6cf;
  --font-heading: "Iowan Old Style", "Palatino Linotype", Palatino, Georgia, "Liberation Serif", serif;
}

html, body { background: var(--desk); color: var(--ink) }
h1, h2 { font-family: var(--font-heading); font-weight: 700 }

/* The stage is as large as it can be while all of it stays in the window. */
main {
  display: grid;
  grid-template-columns: minmax(0, max(36rem, (100dvh - 7.5rem) * 4 / 3)) 24rem;
  gap: 1rem 1.25rem;
  align-items: start;
  justify-content: center;
  padding: 1rem 1.25rem;
  background: none;
  color: inherit;
}

.masthead, .errands { display: flex; flex-wrap: wrap; align-items: center; gap: 0.25rem 0.75rem }
.masthead { grid-column: 1 / -1 }
.masthead hgroup { flex: 1 1 min(26rem, 100% - 5rem) }
.masthead h1 { font-size: clamp(1.4rem, 4vw, 2.1rem); line-height: 1.1 }
.masthead p { margin: 0; font: italic 1.05rem var(--font-heading) }

.stage {
  position: sticky;
  top: 1rem;
  aspect-ratio: 960 / 720;
  scroll-margin: 0.5rem;
  container-type: size;
  overflow: hidden;
  border-radius: 12px;
  box-shadow: 0 0 0 2px var(--ink), 0 10px 24px -10px rgb(60 40 10 / 0.5);
}

.stage > canvas { position: absolute; inset: 0; width: 100%; height: 100% }

.prompt {
  position: absolute;
  top: 1.2%;
  left: 50%;
  translate: -50%;
  margin: 0;
  padding: 0.15em 0.9em;
  border-radius: 1em;
  background: var(--ink);
  color: var(--paper);
  font-size: clamp(0.75rem, 1.7cqw, 1rem);
  white-space: nowrap;
}

.desk { display: grid; grid-template-columns: minmax(0, 1fr); gap: 0.75rem }

.paper {
  display: grid;
  grid-template-columns: minmax(0, 1fr);
  gap: 0.65rem;
  padding: 1rem 1.1rem;
  border: 1px solid var(--rule);
  border-radius: 8px;
  outline: none;
  background: var(--paper);
  box-shadow: 0 2px 0 var(--rule);
}

.paper p, .paper h2 { margin: 0 }
.paper h2 { font-size: 1.4rem; line-height: 1.15 }
.paper footer { display: flex; flex-wrap: wrap; align-items: center; justify-content: start; gap: 0.6rem; margin: 0 }
.orders { border-top: 4px solid var(--seal) }

/* The look's gray buttons would be cold against the paper. */
button:not(.primary, .ghost, .plain, [role="tab"], [aria-pressed]) { background: var(--paper); color: var(--ink); box-shadow: inset 0 0 0 1px #c9b992 }
dialog { background: var(--paper); color: var(--ink) }

.hint { color: var(--muted-foreground); font-size: 0.8rem; line-height: 1.35 }
.portrait { width: 4.5rem; height: 4.5rem }
.masthead .portrait { width: 3.6rem; height: 3.6rem }

.figures { display: flex; gap: 1.5rem; margin: 0 }
.figures > div { display: block }
.figures dt { color: var(--muted-foreground); font-size: 0.68rem; font-weight: 700; letter-spacing: 0.07em; text-transform: uppercase; white-space: nowrap }
.figures dd { margin: 0; font: 700 1.9rem / 1.15 var(--font-heading); font-variant-numeric: lining-nums }
.figures small { display: inline-block; color: inherit; font: 0.82rem / 1.25 var(--font-sans) }

.paper :is(th, td) { height: auto; padding: 0.25rem 0.35rem; background: none; white-space: nowrap }
.paper tr { height: auto; --row-background: var(--paper) }

@media (max-width: 940px) {
  main { grid-template-columns: minmax(0, 48rem); gap: 0.75rem; padding: 0.75rem }
  .stage { position: relative; top: 0 }
}

@media (max-width: 560px) {
  .stage { aspect-ratio: 720 / 940 }
  .masthead p { font-size: 0.85rem }
}

@media (max-width: 380px) {
  .paper { padding-inline: 0.75rem }
  .paper :is(th, td) { padding-inline: 0.25rem; font-size: 0.8rem; white-space: normal }
}
