.controls {
  display: flex;
  flex-wrap: wrap;
  align-items: center;
  gap: 1rem 1.5rem;
  padding: 0.7rem var(--margin);
}

.slider {
  flex: 1 1 12rem;
  gap: 0.15rem;
}

.reading { display: flex; justify-content: space-between; font-variant-numeric: tabular-nums }

.transport {
  display: flex;
  flex: 1 1 13rem;
  flex-wrap: wrap;
  gap: 0.4rem;

  .primary { flex: 1 1 13rem }
  .playback { display: flex; flex: 1 1 13rem; gap: 0.4rem }
  .segmented { flex: 1 }
  .segmented button { flex: 1; padding-inline: 0.4rem }
}
