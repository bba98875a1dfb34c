.performance {
  position: relative;
  overflow: hidden;
  border-radius: 14px;
  background: #1b151b;
  color: #fff6e4;
  box-shadow: 0 10px 30px #2a140833;
}

.transport {
  display: grid;
  grid-template-columns: auto 1fr auto;
  gap: 1rem;
  align-items: center;
  padding: 0.7rem 1rem;

  p { margin: 0 }
  .key { font-size: 0.85rem; text-align: end; color: #cdbfb4; white-space: nowrap }
}

button.play {
  width: 6.4rem;
  border: 0;
  border-radius: 2rem;
  background: #fff6e4;
  color: #1b151b;
  font-weight: 700;

  svg { fill: currentColor }
}

.words {
  font: italic 1.35rem/1.2 var(--font-heading);
  text-align: center;
  color: #b3a5a0;

  .sung { color: #ffe3a1 }
  &.unsung { text-decoration: line-through }
}

.silent { margin: 0 1rem 0.5rem; font-size: 0.85rem; text-align: center; color: #ffb9a8 }

/* The columns are as wide as the lines are long, so each button sits over its own notes. */
.lines {
  display: grid;
  grid-template-columns: repeat(4, minmax(0, 64fr)) minmax(0, 40fr);

  button {
    display: block;
    text-align: start;
    padding: 0.35rem 0.5rem;
    border-left: 1px solid #ffffff24;
    border-radius: 0;
    background: #ffffff0d;
    color: #cdbfb4;
    font-size: 0.75rem;
    white-space: nowrap;
  }
  button::first-letter { text-transform: uppercase }
  button:hover, button[aria-current="true"] { background: #ffffff21; color: #fff6e4 }
}

.roll {
  display: block;
  width: 100%;
  height: 170px;

  path, rect { vector-effect: non-scaling-stroke }
  .divider { stroke: #ffffff24 }
  .voice { stroke: var(--singer) }
  .melody { stroke-width: 7 }
  .backing { stroke-width: 3; opacity: 0.85 }
  .hummed { stroke-width: 2; stroke-dasharray: 2 2 }
  .answer { stroke-width: 5; stroke-dasharray: none }
  .dimmed { opacity: 0.18 }
  .gap { fill: #ffffff0d; stroke: #cdbfb4; stroke-dasharray: 4 3 }
  .played { fill: #ffffff0a }
  .playhead { stroke: #fff6e4; stroke-width: 1.5 }
}

.legend {
  display: flex;
  flex-wrap: wrap;
  gap: 0.2rem 1.2rem;
  margin: 0;
  padding: 0.3rem 1rem 0.6rem;
  list-style: none;
  font-size: 0.72rem;
  color: #cdbfb4;

  li { display: flex; gap: 0.4rem; align-items: center; margin: 0 }
  li::before { content: ""; width: 1.2rem }
  .melody::before { border-top: 7px solid }
  .backing::before { border-top: 3px solid }
  .hummed::before { border-top: 2px dotted }
  .gap::before { height: 0.7rem; border: 1px dashed }
}

.compare {
  display: flex;
  flex-wrap: wrap;
  gap: 0.35rem;
  align-items: center;
  padding: 0.45rem 1rem;
  background: #ffffff0d;
  font-size: 0.8rem;

  p { flex: 1 1 6rem; margin: 0; color: #cdbfb4; line-height: 1.1 }
  b { color: #fff6e4 }
  button { display: block; padding: 0.25rem 0.7rem; border: 1px solid #ffffff4d; border-radius: 2rem; font-size: inherit }
  button::first-letter { text-transform: uppercase }
  button:hover { background: #ffffff21 }
  button[aria-current="true"] { background: #fff6e4; color: #1b151b }
}

.comparing {
  position: absolute;
  inset: 0.6rem 0.6rem auto;
  display: flex;
  gap: 0.4rem;
  justify-content: space-between;
  margin: 0;

  span { padding: 0.3rem 0.9rem; border-radius: 2rem; background: #1b151bd9; color: #cdbfb4; font-weight: 700 }
  .heard { background: #ffe3a1; color: #1b151b }
}

@media (max-width: 560px) {
  .compare { padding-inline: 0.6rem; font-size: 0.72rem }
  .compare p { flex-basis: 100% }
  .compare button { flex: 1 0 auto; padding: 0.45rem 0.4rem; text-align: center }
  .comparing { inset: 0.3rem 0.3rem auto; font-size: 0.68rem }
  .comparing span { overflow: hidden; padding: 0.15rem 0.5rem; text-overflow: ellipsis; white-space: nowrap }
  .comparing .heard { flex: none }
  .transport { grid-template-columns: auto auto; justify-content: space-between; gap: 0.5rem }
  .words { grid-area: 1 / 1 / 2 / 3; font-size: 1.05rem }
  .lines button { padding-inline: 0.3rem; font-size: 0.68rem }
  .roll { height: 130px }
  .legend { column-gap: 0.7rem; padding-inline: 0.6rem; font-size: 0.65rem }
  .stage .name { font-size: 24px }
}
