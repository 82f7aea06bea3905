select { width: auto }

.chain, .key { display: grid; margin: 0; padding: 0; list-style: none }
li { margin: 0 }

/* Each line of a key begins with a scrap of tarmac that shows its mark. */
.key {
  gap: 0.4rem;

  li { position: relative; padding-left: 1.8em; line-height: 1.35 }
  li::before, li::after { content: ""; position: absolute; box-sizing: border-box }
  li::before { top: 0.05em; left: 0; width: 1.25em; height: 1.25em; border-radius: 0.25em; background: var(--scrap, var(--night)) }
  li::after { top: 0.3em; left: 0.25em; width: 0.75em; height: 0.75em; border: 2px solid }
  .footprint::after { border-radius: 50%; color: var(--coral) }
  .first::after { border-width: 2px 0 0 2px; border-radius: 100% 0 0; color: var(--sky) }
  .second::after { border-width: 2px 2px 0 0; border-radius: 0 100% 0 0; color: var(--lilac) }
  .wish::after { top: 0.6em; border-width: 2px 0 0; color: var(--plain, white) }
  .wave::after { border: 0; background: var(--orange); clip-path: polygon(0 36%, 45% 36%, 45% 8%, 100% 50%, 45% 92%, 45% 64%, 0 64%) }
  .note { font-style: italic }
  .note::before, .note::after { content: none }
}

.chain {
  > li { position: relative; margin-left: 0.75rem; padding: 0 0 0.8rem 1.2rem; border-left: 2px solid #d8c48f }
  > li:last-child { border-color: transparent }
  .key { gap: 0.2rem; font-size: 0.78rem; text-wrap: balance }
  .wave { font-style: italic }
}

.shirt {
  position: absolute;
  left: calc(-0.8rem - 1px);
  display: grid;
  place-items: center;
  width: 1.6rem;
  height: 1.6rem;
  border: 1.5px solid;
  border-radius: 50%;
  background: var(--shirt);
  font-size: 0.75rem;
  font-weight: 700;
}

.who {
  display: flex;
  align-items: baseline;
  gap: 0.4rem;
  padding: 0.15rem 0 0.2rem;

  button { font-weight: 700 }
  .outcome { margin-left: auto }
}

.caveat { font-size: 0.78rem; font-style: italic }

.blame {
  display: flex;
  flex-wrap: wrap;
  align-items: center;
  gap: 0.2rem 0.5rem;
  padding-top: 0.25rem;
  font-size: 0.8rem;
  font-weight: 600;
}

.most {
  display: flex;
  align-items: center;
  gap: 0.25rem;
  padding: 0 0.5rem;
  border: 1.5px solid;
  border-radius: 1rem;
  background: var(--lime);
}
