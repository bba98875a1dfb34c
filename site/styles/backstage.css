.place-stairwell { --wall: #2b5457; --floor: #182f33; --glow: #ffe1a0 }
.place-office { --wall: #5d4a2c; --floor: #2e2418; --glow: #f5cf6a }
.place-dressing_room { --wall: #6e3b4a; --floor: #351c26; --glow: #fff0c4 }
.place-bus { --wall: #3d5468; --floor: #1b2833; --glow: #f6ecc9 }
.place-alley { --wall: #552f30; --floor: #201a22; --glow: #ffd98a }
.place-clinic { --wall: #4f7f78; --floor: #2c4a48; --glow: #e6f4ee }
.place-diner { --wall: #2c5a62; --floor: #1c2a33; --glow: #ffc9a8 }
.place-studio { --wall: #4b2c5e; --floor: #251531; --glow: #ffb8d6 }
.place-lounge { --wall: #5a3b22; --floor: #2f2a16; --glow: #ffd27a }
.place-kitchen { --wall: #1b151b; --floor: #2a2226; --glow: #e9dcc6 }
.place-wings { --wall: #282030; --floor: #17121b; --glow: #ffe1a0 }

.picture {
  .dark { fill: color-mix(in srgb, var(--floor) 80%, #000) }
  .night { fill: #1c2750 }
  .glass { fill: #8fb0c4; fill-opacity: 0.45 }
  .wood { fill: #96623a }
  .paper { fill: #f3e9d4 }
  .red { fill: #b8372e }
  .beam { fill: var(--glow); opacity: 0.09 }
  .room { fill: color-mix(in srgb, var(--singer) 30%, #1b151b) }
  .chart { fill: #2b1d1a; font-family: var(--font-heading); text-anchor: middle }
  .tire { fill: #8a8488; stroke: #0e0b0e; stroke-width: 14 }
  .frame { fill: none; stroke: #b98c58; stroke-width: 5 }
  .cord { fill: none; stroke: #b9a58c; stroke-width: 2.5; opacity: 0.55 }
  .rain { stroke: #bcd4ec; stroke-width: 1.5; opacity: 0.4 }
  .x-ray { fill: none; stroke: #cfe2f5; stroke-width: 7; stroke-linecap: round; opacity: 0.7 }
  .bulbs { fill: none; stroke: var(--glow); stroke-width: 13; stroke-linecap: round; stroke-dasharray: 0 36.1 }
  .handset { fill: none; stroke: #1c1418; stroke-width: 10; stroke-linecap: round }
  .neon {
    fill: var(--glow);
    font: italic 700 34px var(--font-heading);
    text-anchor: middle;
    filter: drop-shadow(0 0 8px #ff6a4d);
  }
}

.backstage .picture { border-radius: 14px; box-shadow: 0 10px 30px #2a140833 }

/* The balloons share the width equally, as the figures do, so each one points at its speaker. */
.speeches {
  display: grid;
  grid-auto-columns: minmax(0, 1fr);
  grid-auto-flow: column;
  align-items: start;
  margin: 0.9rem 0 0;
  padding: 0;
  list-style: none;

  li {
    position: relative;
    justify-self: center;
    max-width: 19rem;
    margin: 0 0.3rem;
    padding: 0.6rem 0.85rem 0.7rem;
    border: 2px solid var(--singer);
    border-radius: 14px;
    background: var(--sheet);
    font: 1.08rem/1.3 var(--font-heading);
  }
  li::before {
    content: "";
    position: absolute;
    bottom: 100%;
    left: calc(50% - 10px);
    border: 10px solid transparent;
    border-bottom: 14px solid var(--singer);
  }
  b { display: block; font: 700 0.75rem/1.6 var(--font-sans); color: var(--faint-ink) }
}

.choices { display: grid; gap: 0.5rem }

button.choice {
  display: grid;
  gap: 0.1rem;
  justify-content: start;
  padding: 0.6rem 0.9rem;
  border: 1.5px solid var(--rule);
  border-radius: 10px;
  background: var(--sheet);
  text-align: start;

  small { color: var(--faint-ink); font-size: 0.85rem }
  &:hover { border-color: var(--primary-text) }
}

.walkout-warning {
  display: flex;
  gap: 0.35rem;
  align-items: center;
  width: fit-content;
  margin-top: 0.3rem;
  padding: 0.15rem 0.55rem;
  border-radius: 6px;
  background: #b93a26;
  color: #fff;
  font-size: 0.9rem;
}

@media (max-width: 700px) {
  .speeches { grid-auto-flow: row; gap: 0.4rem }
  .speeches li { justify-self: stretch; max-width: none; margin: 0; padding-block: 0.3rem 0.4rem }
  .speeches li::before { content: none }
}
