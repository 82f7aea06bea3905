.caption {
  display: grid;
  grid-template: "headline score" auto "detail detail" 1fr / 1fr auto;
  gap: 0 1rem;
  padding: 0.2rem var(--margin) 0.8rem;
  background: var(--lagoon);
}

.headline { grid-area: headline; font: italic 1.6rem / 1.2 var(--font-heading) }
.detail { grid-area: detail; font-size: 0.95rem; font-variant-numeric: tabular-nums }

.score {
  grid-area: score;
  display: flex;
  align-self: center;
  overflow: hidden;
  border-radius: 1rem;
  font-size: 0.8rem;
  font-weight: 700;

  span { padding: 0.15rem 0.7rem; background: var(--shirt) }
}
