// The furniture that the backstage sets share. Each is placed by its top left corner, unless it
// hangs.

pub view Floor() {
  <rect class="floor" y="330" width="900" height="70"/>
  <path class="trim" d="M0 330H900"/>
}

// A window on a city at night.
pub view Skyline(x: Int, y: Int, width: Int) {
  <g transform="translate({x} {y})">
    <rect class="night" width={width} height="150"/>
    <circle class="glow" cx={width - 34} cy="30" r="13"/>
    for i in 0..width / 30 {
      top = 62 + i * 37 % 55
      <rect class="floor" x={i * 30} y={top} width="28" height={150 - top}/>
      <rect class="glow" x={i * 30 + 6 + i % 2 * 10} y={top + 10 + i % 3 * 7} width="5" height="7"/>
    }
    <rect class="frame" width={width} height="150" rx="4"/>
  </g>
}

pub view Lamp(x: Int, drop: Int = 44) {
  <g transform="translate({x} {drop})">
    <path class="beam" d="M-26 22H26L130 {330 - drop}H-130Z"/>
    <path class="cord" d="M0 {-drop}V0"/>
    <circle class="glow" cy="23" r="9"/>
    <path class="dark" d="M-30 24Q-26 0 0-2Q26 0 30 24Z"/>
  </g>
}

// It's centered on `x`.
pub view Neon(x: Int, y: Int, words: Str) { <text class="neon" x={x} y={y}>{words}</text> }

pub view Bricks() {
  for i in 0..40 {
    <rect
      class="detail"
      x={i * 173 % 900 - 20}
      y={i * 7 % 13 * 25 + 3}
      width="54"
      height="20"
      rx="2"
    />
  }
}

pub view GoldRecord(x: Int, y: Int) {
  <g transform="translate({x} {y})">
    <rect class="dark" width="64" height="76"/>
    <rect class="frame" width="64" height="76"/>
    <circle class="glow" cx="32" cy="34" r="22"/>
    <circle class="red" cx="32" cy="34" r="7"/>
  </g>
}

pub view Mirror(x: Int) {
  <g transform="translate({x} 44)">
    <rect class="glass" width="220" height="190" rx="6"/>
    <path class="detail" d="M30 190L130 0h36L66 190Z"/>
    <rect class="bulbs" x="-8" y="-8" width="236" height="206" rx="10"/>
  </g>
}

pub view Telephone(x: Int, y: Int) {
  <g transform="translate({x} {y})">
    <path class="red" d="M4 34L14 10H46L56 34ZM0 12Q0-4 30-4T60 12H46V6H14V12Z"/>
    <circle class="paper" cx="30" cy="22" r="8"/>
  </g>
}

pub view Table(x: Int, width: Int) {
  <g transform="translate({x} 262)">
    <path class="wood" d="M0 0h{width}v14h-12v72h-10v-72H22v72H12v-72H0Z"/>
  </g>
}
