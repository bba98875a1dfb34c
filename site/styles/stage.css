/* Each venue has a wall, a floor and a glow. The controls inherit these, so none may have the name of
   one of the look's colors, such as --accent. */
.venue-stairwell { --wall: #1f4a4f; --floor: #13292e; --glow: #f2d9a0 }
.venue-office, .venue-wings { --wall: #7c1c26; --floor: #38111a; --glow: #f5cf7a }
.venue-dressing_room { --wall: #31435f; --floor: #1a2334; --glow: #e4ecf5 }
.venue-bus { --wall: #4a4630; --floor: #282316; --glow: #f2d9a0 }
.venue-alley { --wall: #2c3070; --floor: #16173a; --glow: #f5cf7a }
.venue-clinic { --wall: #733a1c; --floor: #381c10; --glow: #ffd98a }
.venue-diner { --wall: #27503a; --floor: #17281d; --glow: #fff0c4 }
.venue-studio { --wall: #341552; --floor: #1a0b2c; --glow: #ffb8ec }
.venue-lounge { --wall: #4f4322; --floor: #292113; --glow: #d9c58c }
.venue-kitchen { --wall: #4a4248; --floor: #262126; --glow: #e9dcc6 }

.picture {
  display: block;
  width: 100%;

  .wall { fill: var(--wall) }
  .floor { fill: var(--floor) }
  .detail { fill: #fff; fill-opacity: 0.06 }
  .glow { fill: var(--glow) }
  .trim { fill: none; stroke: var(--glow); stroke-width: 2; opacity: 0.5 }
  .swag { fill: var(--floor); stroke: var(--glow); stroke-width: 2 }
  .facets { fill: none; stroke: var(--wall); stroke-width: 1.5 }
  .flag-0 { fill: #e0705a }
  .flag-1 { fill: #f0d9a8 }
  .flag-2 { fill: #6aa6c4 }
  .sign { fill: var(--glow); font: italic 700 32px var(--font-heading); text-anchor: middle }
  .name { fill: #fff6e4; font: 600 16px var(--font-sans); text-anchor: middle }
  .name.gone { opacity: 0.5; text-decoration: line-through }
  .microphone path { fill: none; stroke: #b9b6b4; stroke-width: 3; stroke-linecap: round }
  .microphone rect { fill: #e6e2dc; stroke: #55504e; stroke-width: 1.5 }
  .spotlight { fill: #fff3c8; opacity: 0.17 }
}

@media (prefers-reduced-motion: no-preference) {
  .spotlight { transition: translate 0.25s ease-out }
}
