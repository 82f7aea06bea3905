@import "stet/look";

@palette { color: #123f8c; gray: warm }

/* These match src/paint/colours.stet, so that the canvas runs on into the page. */
:root {
  --ocean: #123f8c;
  --lagoon: #5fd6c8;
  --sand: #f6e7c1;
  --paper: #fbf5e6;
  --night: #14162a;
  --coral: #ff5d6c;
  --gold: #ffd23f;
  --margin: clamp(1rem, 2vw, 1.5rem);
  --font-heading: "Iowan Old Style", "Palatino Linotype", Palatino, Georgia, "Liberation Serif", serif;
}

p, h1, h2 { margin: 0 }

main {
  display: grid;
  grid-template-rows: auto 1fr auto auto;
  height: 100dvh;
  background: var(--paper);
  color: var(--night);
}

.masthead {
  display: flex;
  flex-wrap: wrap;
  align-items: center;
  justify-content: space-between;
  gap: 0.25rem 1.5rem;
  padding: 0.9rem var(--margin) 0.5rem;
  background: var(--ocean);
  color: var(--paper);

  h1 { font: italic 400 clamp(1.7rem, 3vw, 2.8rem) / 1.1 var(--font-heading) }
  p { max-width: 24rem; font-size: 0.8rem; line-height: 1.35; color: #cfe0ff }
}

.stage {
  position: relative;
  background: var(--ocean);

  canvas { position: absolute; width: 100%; height: 100% }
}

.team-hibiscus { --shirt: var(--coral) }
.team-frangipani { --shirt: var(--gold) }
