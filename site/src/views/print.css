canvas {
  display: block;
  width: 100%;
  aspect-ratio: 84 / 46;
}

.gallery { width: min(64rem, 100vw - 1.5rem); max-width: none; background: var(--cream); --background: var(--cream) }

.preview { position: relative; display: block; width: 100%; padding: 0; cursor: zoom-in }

.enlarge {
  position: absolute;
  right: 0.5rem;
  bottom: 0.3rem;
  display: flex;
  align-items: center;
  gap: 0.3rem;
  color: var(--ocean);
  font-size: 0.75rem;
}

.preview canvas { box-shadow: 0 1px 2px rgb(60 40 0 / 0.2), 0 6px 18px rgb(60 40 0 / 0.12) }

.hint { margin-block: 0.5rem; font-size: 0.85rem }

.gallery .unreadable { margin-block: 0.5rem }
