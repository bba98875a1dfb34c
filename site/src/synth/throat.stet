// One synthesized singer: a buzz for the vocal cords, shaped by the resonances of a mouth. There's
// only the one buzz, so a throat can't sound two notes at once.
import math { tau }

import ../music/syllable { Vowel }
import ./filters { Noise, Resonator, sawtooth }
import ./mouth { Consonant, Shape, closing_shape, opening_shape }

// A note to sing, timed in seconds.
pub data Cue {
  start: F64,
  end: F64,
  pitch: F64,
  level: F64,
  vowel: Vowel,
  onset: Consonant = :open,
  coda: Consonant = :open,
}

// `brightness` scales the mouth's resonances, and `vibrato` is in semitones.
pub data Timbre {
  brightness: F64 = 1.0,
  vibrato: F64 = 0.25,
  vibrato_hertz: F64 = 5.5,
  breath: F64 = 0.05,
}

pub type Throat {
  cues: List<Cue>,
  timbre: Timbre,
  rate: F64,
  noise: Noise,
  next_cue: Int = 0,
  formants: [Resonator; 5] = [Resonator(); 5],
  shape: Shape = opening_shape(:uh),
  pitch: F64 = 60.0,
  voicing: F64 = 0.0,
  hiss: F64 = 0.0,
  gain: F64 = 0.0,
  phase: F64 = 0.0,
}

pub fn Throat.new(take cues: List<Cue>, timbre: Timbre, rate: F64, seed: Int) -> Throat {
  Throat { cues, timbre, rate, noise: Noise(seed) }
}

pub fn hertz_of(pitch: F64) -> F64 { 440.0 * ((pitch - 69.0) / 12.0 * 2.0.ln()).exp() }

// Writes the sound that starts at `time`. The mouth moves once for each call, so `out` should last
// only a few milliseconds.
pub fn Throat.sing(edit self, time: F64, edit out: [F64]) {
  hertz = hertz_of(@move(time, F64(out.size) / @rate))
  if @voicing < 0.0001 and @hiss < 0.0001 {
    @gain = 0.0
    return out.fill(0.0)
  }

  @tune(hertz)
  step = hertz / @rate
  gain_step = (@voicing / @loudness(hertz) - @gain) / F64(out.size)
  for edit sample in out {
    @phase += step
    if @phase >= 1.0 { @phase -= 1.0 }
    var sound = sawtooth(@phase, step) + @timbre.breath * @noise.white()
    for edit formant in @formants { sound = formant.pass(sound) }
    @gain += gain_step
    sample = sound * @gain + @noise.hiss() * @hiss
  }
}

// Eases toward what the current note asks for, and returns the pitch with its vibrato.
fn Throat.move(edit self, time: F64, elapsed: F64) -> F64 {
  while @next_cue < @cues.size and @cues[@next_cue].end <= time { @next_cue += 1 }
  if @next_cue == @cues.size or time < @cues[@next_cue].start {
    @voicing -= @voicing * share(elapsed, 0.025)
    @hiss -= @hiss * share(elapsed, 0.008)
    return @pitch
  }

  cue = copy @cues[@next_cue]
  consonant = cue.consonant_at(time)

  // After a breath a singer scoops up to the note, and otherwise slides from the last one.
  if @voicing < 0.02 * cue.level { @pitch = cue.pitch - 0.6 }
  @pitch += (cue.pitch - @pitch) * share(elapsed, 0.018)
  @shape = @shape.toward(consonant.shape() else cue.vowel_shape_at(time), share(elapsed, 0.02))
  @voicing += (cue.level * consonant.voicing * cue.swell_at(time) - @voicing)
    * share(elapsed, 0.012)
  @hiss += (cue.level * consonant.hiss - @hiss) * share(elapsed, 0.008)
  if consonant.hiss > 0.0 { @noise.tune(consonant.hiss_hertz, @rate) }

  depth = @timbre.vibrato * ((time - cue.start - 0.18) / 0.35).clamp(0.1, 1.0)
  @pitch + depth * (tau * @timbre.vibrato_hertz * time).sin()
}

// How much of a gap closes in `elapsed`, if most of it closes in `lag`.
fn share(elapsed: F64, lag: F64) -> F64 { 1.0 - (-elapsed / lag).exp() }

fn Cue.consonant_at(self, time: F64) -> Consonant {
  room = (@end - @start) * 0.3
  if time - @start < min(@onset.seconds, room) { return @onset }
  if @end - time < min(@coda.seconds, room) { @coda } else { :open }
}

fn Cue.progress_at(self, time: F64) -> F64 { (time - @start) / (@end - @start) }

fn Cue.vowel_shape_at(self, time: F64) -> Shape {
  glide = ((@progress_at(time) - 0.6) / 0.35).clamp(0.0, 1.0)
  opening_shape(@vowel).toward(closing_shape(@vowel), glide)
}

// A note blooms a little, and then tapers.
fn Cue.swell_at(self, time: F64) -> F64 {
  from_peak = @progress_at(time) - 0.35
  1.0 - 0.7 * from_peak * from_peak
}

// Singers open their jaws for high notes, which keeps the first resonance above the pitch.
fn Throat.tune(edit self, hertz: F64) {
  scale = @timbre.brightness
  first = max(@shape.first * scale, hertz * 1.08)
  @formants[0].tune(first, 90.0 + hertz * 0.12, @rate)
  @formants[1].tune(max(@shape.second * scale, first * 1.3), 110.0 + hertz * 0.12, @rate)
  @formants[2].tune(@shape.third * scale, 170.0, @rate)
  @formants[3].tune(3300.0 * scale, 240.0, @rate)
  @formants[4].tune(4200.0 * scale, 420.0, @rate)
}

// How loud the buzz comes out of this mouth. Dividing by that keeps every vowel and pitch level.
fn Throat.loudness(self, hertz: F64) -> F64 {
  var power = 0.0, harmonic = 1.0
  while harmonic * hertz < 4000.0 {
    var of_harmonic = 0.2 / (harmonic * harmonic)
    cosine = (tau * harmonic * hertz / @rate).cos()
    for formant in @formants { of_harmonic *= formant.power_at(cosine) }
    power += of_harmonic
    harmonic += 1.0
  }

  power.sqrt()
}
