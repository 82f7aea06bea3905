canvas {
  display: block;
  width: 100%;
  aspect-ratio: 84 / 46;
}

.print canvas { box-shadow: 0 1px 2px rgb(60 40 0 / 0.2), 0 6px 18px rgb(60 40 0 / 0.12) }
