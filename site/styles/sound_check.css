:root {
  --cost: light-dark(#ffd45e, #f4bd3f);
  --loss: light-dark(#a52a17, #ffb09e);
  --loss-paper: light-dark(#ffe0d6, #4d1f19);
}

.sound-check {
  header { display: flex; gap: 0.5rem; align-items: baseline; justify-content: space-between }
  .actions { align-items: center }
  .idle { margin: 0 0 0 auto; font-size: 0.9rem; font-weight: 600 }
  button[aria-disabled="true"] { opacity: 0.5; cursor: default }
}

/* What a press would do stays under its own button, so that it isn't taken for the price of Done. */
.repeat {
  display: grid;
  flex: 1 1 17rem;
  grid-template-columns: auto minmax(0, 1fr);
  gap: 0.3rem 0.5rem;
  align-items: center;

  p, li { margin: 0; line-height: 1.15 }
  p { font-size: 0.85rem; color: var(--faint-ink) }
  ul { display: flex; flex-wrap: wrap; grid-column: 1 / -1; gap: 0.25rem; margin: 0; padding: 0; list-style: none }
  ul:not(:has(li)) { display: none }
  .cost { display: flex; gap: 0.3rem; align-items: center; min-height: 1.4rem }
  .loss { background: var(--loss-paper); color: var(--loss) }
  .omission { flex-basis: 100%; padding-left: 0.4rem; border-left: 3px solid var(--primary-text); font-size: 0.82rem }
}

.sound-check .actions:has(.repeat) {
  align-items: start;
  row-gap: 0.3rem;

  .idle { flex-basis: 100% }
}

.controls {
  display: grid;
  grid-template-columns: auto minmax(0, 1fr);
  gap: 0.45rem 0.8rem;
  align-items: center;

  > span { font-size: 0.9rem; font-weight: 600 }
  > span::first-letter { text-transform: uppercase }
}

.key-steps {
  display: flex;
  align-items: center;

  p { flex: 1; margin: 0; text-align: center; line-height: 1 }
  b { font: 700 1.2rem/1 var(--font-heading) }
  small { color: var(--faint-ink) }
}

button.picker {
  width: 100%;
  min-width: 0;

  .theirs { overflow: hidden; color: var(--faint-ink); text-overflow: ellipsis; white-space: nowrap }
  .named { padding-left: 0.4rem; border-left: 4px solid var(--singer) }
}

.singers {
  .portrait { width: 1.6rem; height: 1.6rem }
  small { font-size: 0.85rem; white-space: normal }
  .cost { margin-left: auto }
  [role="option"]:focus { outline: 2px solid var(--primary-text); outline-offset: -2px }

  /* A refusal's reason has to stay legible. */
  [role="option"]:is(:disabled, [aria-disabled="true"]) { opacity: 1; color: var(--faint-ink) }
  [role="option"]:is(:disabled, [aria-disabled="true"]) .portrait { filter: grayscale(1); opacity: 0.55 }
}

.cost, .favors {
  padding: 0.1rem 0.55rem;
  border-radius: 2rem;
  background: var(--cost);
  color: #2b1d1a;
  font-size: 0.82rem;
  font-weight: 700;
  white-space: nowrap;
}

.favors { display: flex; gap: 0.3rem; align-items: center; margin: 0 }
.actions.offer { align-items: center; margin-top: 0.5rem }

.panel .forecast {
  h3 { margin: 0.8rem 0 0.3rem; font-size: 1.05rem }
  ul { display: grid; gap: 0.25rem; margin: 0; padding: 0; list-style: none }

  li {
    display: flex;
    gap: 0.45rem;
    align-items: center;
    margin: 0;
    padding: 0.25rem 0.6rem;
    border-radius: 8px;
    background: var(--sheet);
    color: light-dark(#1d6b4a, #8fdcb6);
    font-size: 0.88rem;
    font-weight: 600;
    line-height: 1.25;
  }
  svg { flex: none }
  .loss { background: var(--loss-paper); color: var(--loss); font-weight: 700 }
}
