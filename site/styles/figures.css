/* Each singer keeps one color everywhere: in their clothes, their notes and their card. */
.seat-0 { --singer: #f0654e }
.seat-1 { --singer: #f4bd3f }
.seat-2 { --singer: #3fbfa5 }
.seat-3 { --singer: #62a5ee }
.seat-4 { --singer: #bd8ce6 }

.skin-0 { --skin: #f6d0b1 }
.skin-1 { --skin: #e9b58c }
.skin-2 { --skin: #cf9466 }
.skin-3 { --skin: #b57848 }
.skin-4 { --skin: #9a6038 }
.skin-5 { --skin: #82502f }

.hair-0 { --young-hair: #17110f }
.hair-1 { --young-hair: #3b2216 }
.hair-2 { --young-hair: #9c4420 }
.hair-3 { --young-hair: #d9a94e }

.gray-0, .gray-1 { --gray: 0% }
.gray-2 { --gray: 4% }
.gray-3 { --gray: 16% }
.gray-4 { --gray: 55% }

svg {
  .skin { fill: var(--skin) }
  .skin.shaded { fill: color-mix(in srgb, var(--skin) 85%, #401808) }
  .hair { fill: color-mix(in srgb, var(--young-hair), #dcd8d4 var(--gray)) }
  .cloth { fill: var(--singer) }
  .cloth.shaded { fill: color-mix(in srgb, var(--singer) 72%, #140c24) }
  .tint { fill: color-mix(in srgb, var(--singer) 38%, #fff6e4) }
  .shirt { fill: #fff6e4 }
  .shoe { fill: #1c1418 }
  .shadow { fill: #0004 }
  .mouth { fill: #3a0f12 }

  .line, .pupils, .whites, .earrings, .spectacles, .arm, .leg, .hem {
    fill: none;
    stroke-linecap: round;
    stroke-linejoin: round;
  }
  .line { stroke: #26130e; stroke-width: 2.2 }
  .line.faint { stroke-width: 1.6; opacity: 0.4 }
  .whites { stroke: #fffaf0; stroke-width: 5.5 }
  .pupils { stroke: #26130e; stroke-width: 5 }
  .earrings { stroke: #fff6e4; stroke-width: 7 }
  .spectacles { stroke: #2a1c1c; stroke-width: 1.8 }
  .hem { stroke: #fff6e4; stroke-width: 3; stroke-dasharray: 0 8 }
  .leg { stroke: var(--skin); stroke-width: 11 }
  .arm { stroke: color-mix(in srgb, var(--skin) 94%, #401808); stroke-width: 11 }
  .arm.sleeve { stroke: color-mix(in srgb, var(--singer) 86%, #140c24); stroke-width: 15 }
}

.build-1 { scale: 0.95 }
.build-3 { scale: 1.03 }
.build-4 { scale: 1.1 1.06 }

.portrait { flex: none; width: 3rem; height: 3rem; border-radius: 50% }
.portrait.gone { filter: grayscale(1); opacity: 0.55 }

@media (prefers-reduced-motion: no-preference) {
  .figure { transition: rotate 0.4s }
  .face { transition: translate 0.3s }
  .arm { transition: d 0.2s }
  .arm + circle { transition: cx 0.2s, cy 0.2s }
  .playing .figure { animation: sway var(--beat) ease-in-out infinite alternate }
  .playing .figure:is(.pose-arms_folded) { animation-play-state: paused }
}

@keyframes sway {
  from { transform: skewX(-1.8deg) }
  to { transform: skewX(1.8deg) }
}
