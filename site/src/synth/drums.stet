// The drummer, who keeps time through everything, so that a missing part is heard as a gap.
import math { tau }

import ../music/phrase { beat_ticks }
import ../music/style { Style }
import ../music/timing { count_in_beats, seconds_at }
import ./filters { Noise }

// `decay` is how many seconds it takes to fade to about a third.
pub table Drum | level: F64 | decay: F64 | hertz: F64 {
  snap         | 0.2        | 0.018      | 2300.0
  brush        | 0.035      | 0.03       | 7000.0
  kick         | 0.2        | 0.07       | 58.0
}

pub data Hit { time: F64, drum: Drum }

// What's played on each of the eight ticks of two beats.
table pattern(style: Style, tick: Int) -> Drum? {
  _        | 4      => :snap
  :disco   | 0      => :kick
  :disco   | 2 or 6 => :brush
  :doo_wop | 0 or 6 => :brush
  _        | _      => none
}

pub fn hits(style: Style, ticks: Int) -> List<Hit> {
  var found = List<Hit>()
  for tick in -count_in_beats * beat_ticks..ticks {
    time = seconds_at(style, tick)
    if pattern(style, tick.floor_mod(8)) is some(drum) { found.push(Hit { time, drum }) }
    if style == :disco and tick % 8 == 4 { found.push(Hit { time, drum: :kick }) }
  }

  found
}

pub type Drummer {
  hits: List<Hit>,
  rate: F64,
  next_hit: Int = 0,
  noise: Noise = Noise(9),
  noise_level: F64 = 0.0,
  noise_fade: F64 = 0.0,
  thump_level: F64 = 0.0,
  thump_phase: F64 = 0.0,
}

pub fn Drummer.new(take hits: List<Hit>, rate: F64) -> Drummer { Drummer { hits, rate } }

// Writes the sound that starts at `time`.
pub fn Drummer.play(edit self, time: F64, edit out: [F64]) {
  while @next_hit < @hits.size and @hits[@next_hit].time <= time {
    hit = @hits[@next_hit]
    if time - hit.time < 0.05 { @strike(hit.drum) }
    @next_hit += 1
  }

  thump_fade = @fade(:kick)
  for edit sample in out {
    @thump_phase += tau * Drum.kick.hertz * (1.0 + 4.0 * @thump_level) / @rate
    sample = @noise.hiss() * @noise_level + @thump_phase.sin() * @thump_level
    @noise_level *= @noise_fade
    @thump_level *= thump_fade
  }

  // Numbers that fade for too long get so small that processors handle them slowly.
  if @noise_level < 0.000001 { @noise_level = 0.0 }
  if @thump_level < 0.000001 { @thump_level = 0.0 }
}

fn Drummer.fade(self, drum: Drum) -> F64 { (-1.0 / (drum.decay * @rate)).exp() }

fn Drummer.strike(edit self, drum: Drum) {
  if drum == :kick {
    (@thump_level, @thump_phase) = (drum.level, 0.0)
  } else {
    @noise.tune(drum.hertz, @rate)
    (@noise_level, @noise_fade) = (drum.level, @fade(drum))
  }
}

expect hits(:ballad, 16).map(hit => hit.drum) == [:snap, :snap, :snap]
expect hits(:disco, 16).count(hit => hit.drum == :kick) == 4
