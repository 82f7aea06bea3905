/* It fills the window, and only the words scroll, so the paper is always in view with them. */
.open-flight {
  width: 100vw;
  max-width: none;
  height: 100dvh;
  max-height: none;
  margin: 0;
  padding: 0;
  border: 0;
  border-radius: 0;
  background: var(--cream);
  --background: var(--cream);
}

.layout {
  display: grid;
  grid-template:
    "header figures" auto
    "paper  words" minmax(0, 1fr)
    "replay words" auto
    / minmax(0, 1fr) clamp(21rem, 30vw, 30rem);
  height: 100dvh;
}

header {
  grid-area: header;
  display: flex;
  align-items: center;
  gap: 0.4rem;
  padding: 0.6rem var(--margin);
  white-space: nowrap;

  h2 { flex: 1; margin: 0; text-align: center }
}

.figures {
  grid-area: figures;
  display: flex;
  align-items: center;
  justify-content: space-between;
  gap: 0.5rem;
  margin: 0;
  padding: 0.4rem 1rem;
  border-bottom: 1px solid #d8c48f;
  background: var(--sand);

  dt { font-size: 0.7rem }
  dd { margin: 0; font-size: 0.85rem; font-weight: 700 }
}

.paper {
  grid-area: paper;
  container-type: size;
  background: var(--paper);

  canvas { display: block; width: 100cqw; height: 100cqh }
  .over-player { cursor: pointer }
}

.replay {
  grid-area: replay;
  display: grid;
  grid-template-columns: auto auto minmax(0, 1fr);
  align-items: center;
  gap: 0.3rem 0.5rem;
  padding: 0.6rem var(--margin);
}

.step { grid-column: 1 / -1; font-variant-numeric: tabular-nums }

/* The key's scraps are of paper here, and match Ground.print in src/paint/colours.stet. */
.words {
  grid-area: words;
  display: grid;
  grid-template: auto minmax(0, 1fr) / minmax(0, 1fr);
  background: var(--sand);
  --scrap: var(--paper);
  --plain: var(--night);
  --sky: #0873b8;
  --lilac: #8a2fd0;
}

.picker {
  display: flex;
  align-items: center;
  justify-content: space-between;
  padding: 0.4rem 1rem;

  h3 { margin: 0; font: italic 400 1.25rem / 1.2 var(--font-heading) }
}

#testimony { display: grid; align-content: start; gap: 0.4rem; padding: 0 1rem; overflow-y: auto }
.not-kept { padding: 1rem }

@media (max-width: 60rem) and (orientation: portrait) {
  .layout {
    grid-template:
      "header" auto
      "figures" auto
      "paper" min(38dvh, 76vw)
      "replay" auto
      "words" minmax(0, 1fr)
      / minmax(0, 1fr);
  }

  .figures { padding-top: 0; background: none }
}

@media (max-width: 60rem) {
  header { gap: 0.25rem; padding: 0.4rem 0.5rem }
  header h2 { font-size: 1.2rem; line-height: 1; white-space: normal }
  header button { padding-inline: 0.5rem; font-size: 0.8rem }
  .replay { padding-block: 0.35rem }

  /* There's always room for two lines, so that nothing jumps as the words change. */
  .step { min-height: 2lh; font-size: 0.8rem; line-height: 1.25 }
}
