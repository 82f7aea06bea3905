.caption {
  display: grid;
  grid-template: "headline score" auto "detail detail" 1fr / 1fr auto;
  gap: 0 1rem;
  padding: 0.2rem var(--margin) 0.8rem;
  background: var(--lagoon);
}

.headline { grid-area: headline; font: italic 1.6rem / 1.2 var(--font-heading) }
.detail { grid-area: detail; font-size: 0.95rem; font-variant-numeric: tabular-nums }

.score {
  grid-area: score;
  display: flex;
  align-self: center;
  overflow: hidden;
  border-radius: 1rem;
  font-size: 0.8rem;
  font-weight: 700;

  span { padding: 0.15rem 0.7rem; background: var(--shirt) }
}

/* There's always room for two lines, so that the controls below don't jump as the words change. */
@media (max-width: 68rem) {
  .detail { min-height: 2lh; font-size: 0.875rem }
}

@media (max-width: 36rem) {
  .caption { gap: 0.2rem 0.5rem; padding-block: 0.2rem 0.6rem }
  .headline { align-content: center; min-height: 2lh; font-size: 1.2rem; line-height: 1 }
  .score { font-size: 0.7rem; white-space: nowrap }
  .score span { padding-inline: 0.45rem }
}
