@import "stet/look";

@palette { color: #123f8c; gray: warm }

/* These match src/paint/colours.stet, so that the canvas runs on into the page. */
:root {
  --ocean: #123f8c;
  --lagoon: #5fd6c8;
  --sand: #f6e7c1;
  --cream: #fbf5e6;
  --paper: #fffdf7;
  --night: #14162a;
  --coral: #ff5d6c;
  --gold: #ffd23f;
  --sky: #62e6ff;
  --lilac: #d7a6ff;
  --lime: #a8ff4d;
  --orange: #ff7a00;
  --margin: clamp(1rem, 2vw, 1.5rem);
  --font-heading: "Iowan Old Style", "Palatino Linotype", Palatino, Georgia, "Liberation Serif", serif;
}

p, h1, h2 { margin: 0 }

main {
  display: grid;
  grid-template: minmax(0, 1fr) / minmax(0, 1fr) clamp(19rem, 28vw, 30rem);
  height: max(100dvh, 36rem);
  background: var(--cream);
  color: var(--night);
}

.island {
  display: grid;
  grid-template: auto 1fr auto auto / minmax(0, 1fr);
}

aside {
  display: flex;
  flex-direction: column;
  gap: 1.25rem;
  padding: 1.1rem 1.25rem;
  overflow-y: auto;
  background: var(--sand);

  .shortcuts { margin: auto 0 0; font-size: 0.8rem }
  section { display: grid; gap: 0.6rem }
  section > header { display: flex; align-items: baseline; justify-content: space-between }
}

h2 { font: italic 400 1.45rem / 1.2 var(--font-heading) }

.masthead {
  display: flex;
  flex-wrap: wrap;
  align-items: center;
  justify-content: space-between;
  gap: 0.25rem 1.5rem;
  padding: 0.9rem var(--margin) 0.5rem;
  background: var(--ocean);
  color: var(--cream);

  h1 { font: italic 400 clamp(1.7rem, 3vw, 2.8rem) / 1.1 var(--font-heading) }
  p { max-width: 24rem; font-size: 0.8rem; line-height: 1.35; color: #cfe0ff }
}

.stage {
  position: relative;
  background: var(--ocean);

  canvas { position: absolute; width: 100%; height: 100% }
  .over-player { cursor: pointer }
}

.team-hibiscus { --shirt: var(--coral) }
.team-frangipani { --shirt: var(--gold) }

@media (min-width: 48rem) {
  .masthead { flex-wrap: nowrap }
  .masthead h1 { white-space: nowrap }
}

@media (max-width: 60rem) {
  main { grid-template: none / minmax(0, 1fr); height: auto }
  .island, aside { display: contents }
  aside > section { padding: 1.1rem 1.25rem; background: var(--sand) }
  aside .shortcuts { display: none }
  .stage { aspect-ratio: 83 / 56; max-height: 85dvh; width: 100% }

  /* A chain's words go right under the island, which stays in view above them. */
  .masthead, .stage, .says-who.has-chosen { order: -1 }
  .has-chosen select { scroll-margin-top: 70dvh }
  .says-who:not(.has-chosen) { padding-top: 0.15rem }
}

/* On a phone the stage is tall, which turns the runway to run down the screen. */
@media (max-width: 36rem) {
  .stage { aspect-ratio: 58 / 83 }
}
