.backstage .picture { border-radius: 14px; box-shadow: 0 10px 30px #2a140833 }

/* The balloons share the width equally, as the figures do, so each one points at its speaker. */
.speeches {
  display: grid;
  grid-auto-columns: minmax(0, 1fr);
  grid-auto-flow: column;
  align-items: start;
  margin: 0.9rem 0 0;
  padding: 0;
  list-style: none;

  li {
    position: relative;
    justify-self: center;
    max-width: 19rem;
    margin: 0 0.3rem;
    padding: 0.6rem 0.85rem 0.7rem;
    border: 2px solid var(--singer);
    border-radius: 14px;
    background: var(--sheet);
    font: 1.08rem/1.3 var(--font-heading);
  }
  li::before {
    content: "";
    position: absolute;
    bottom: 100%;
    left: calc(50% - 10px);
    border: 10px solid transparent;
    border-bottom: 14px solid var(--singer);
  }
  b { display: block; font: 700 0.75rem/1.6 var(--font-sans); color: var(--faint-ink) }
}

.choices { display: grid; gap: 0.5rem }

button.choice {
  display: grid;
  gap: 0.1rem;
  justify-content: start;
  padding: 0.6rem 0.9rem;
  border: 1.5px solid var(--rule);
  border-radius: 10px;
  background: var(--sheet);
  text-align: start;

  small { color: var(--faint-ink); font-size: 0.85rem }
  &:hover { border-color: var(--primary-text) }
}

@media (max-width: 700px) {
  .speeches { grid-auto-flow: row; gap: 0.4rem }
  .speeches li { justify-self: stretch; max-width: none; margin: 0; padding-block: 0.3rem 0.4rem }
  .speeches li::before { content: none }
}
