.controls {
  display: flex;
  flex-wrap: wrap;
  align-items: center;
  gap: 1rem 1.75rem;
  padding: 0.7rem var(--margin);
}

.slider {
  display: grid;
  flex: 1 1 11.5rem;
  grid-template-columns: 1fr auto;
  gap: 0.1rem;

  input, small { grid-column: 1 / -1; width: 100% }
}

.amount { font-variant-numeric: tabular-nums }

.transport {
  display: flex;
  flex: 1 1 13rem;
  flex-wrap: wrap;
  gap: 0.4rem;

  .primary { width: 100% }
  .segmented, .segmented button { flex: 1 }
}
