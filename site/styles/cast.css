.cast { display: grid; grid-template-columns: repeat(auto-fit, minmax(13.5rem, 1fr)); gap: 0.8rem }

.singer {
  padding: 0.8rem;
  border-top: 4px solid var(--singer);
  border-radius: 10px;
  background: var(--sheet);
  font-size: 0.8rem;
  color: var(--faint-ink);

  &.gone { border-top-color: var(--rule); background: none; box-shadow: inset 0 0 0 1px var(--rule) }
  header { display: grid; grid-template-columns: auto 1fr auto; gap: 0.6rem; align-items: center; margin-bottom: 0.6rem }
  h3 { margin: 0; font: 700 1.2rem/1.1 var(--font-heading); color: var(--ink) }
  p { margin: 0; line-height: 1.25 }
  [aria-pressed="true"] { background: var(--singer); color: #1b151b }
}

.range { display: flex; justify-content: space-between }

.range-bar {
  display: block;
  width: 100%;
  height: 7px;
  margin: 0.2rem 0 0.6rem;
  border-radius: 4px;
  background: color-mix(in srgb, var(--rule) 45%, transparent);

  .young { fill: var(--singer); opacity: 0.3 }
  .now { fill: var(--singer) }
}

.goodwill { display: flex; justify-content: space-between; align-items: center }

.hearts {
  display: flex;
  gap: 2px;
  color: var(--rule);

  svg { display: block; width: 0.9rem; height: 0.9rem }
  .full { color: var(--primary-text) }
  .full svg { fill: currentColor }
}

.traits { margin: 0.5rem 0 0; padding: 0; list-style: none; line-height: 1.3; color: var(--ink) }
.traits li { margin: 0.15rem 0 0 }
