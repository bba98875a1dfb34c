// The small parts that the voices and the drums are built from.
import math { pi, tau }

// Rings at one frequency, and lets lower ones through unchanged.
pub type Resonator {
  gain: F64 = 1.0,
  b: F64 = 0.0,
  c: F64 = 0.0,
  last: F64 = 0.0,
  before: F64 = 0.0,
}

pub fn Resonator.new() -> Resonator { Resonator {} }

// Close to half the sample rate it would only whistle, so there it lets everything through.
pub fn Resonator.tune(edit self, hertz: F64, width: F64, rate: F64) {
  radius = if hertz < 0.4 * rate { (-pi * width / rate).exp() } else { 0.0 }
  @b = 2.0 * radius * (tau * hertz / rate).cos()
  @c = -radius * radius
  @gain = 1.0 - @b - @c
}

pub fn Resonator.pass(edit self, input: F64) -> F64 {
  output = @gain * input + @b * @last + @c * @before
  @before = @last
  @last = output
  output
}

// How many times the power of a tone is multiplied, given the cosine of its turn in one sample.
pub fn Resonator.power_at(self, cosine: F64) -> F64 {
  (real, imaginary) = ((1.0 - @c) * cosine - @b, 1.0 + @c)
  @gain * @gain / (real * real + imaginary * imaginary * (1.0 - cosine * cosine))
}

// Noise, either plain or in a band around one frequency.
pub type Noise { state: F64, step: F64 = 0.1, low: F64 = 0.0, band: F64 = 0.0 }

pub fn Noise.new(seed: Int) -> Noise { Noise { state: F64(seed * 7919 + 1) } }

// This is the Lehmer generator, kept in floats since those are quickest in a browser.
pub fn Noise.white(edit self) -> F64 {
  product = @state * 48271.0
  @state = product - (product / 2147483647.0).floor() * 2147483647.0
  @state / 1073741823.5 - 1.0
}

// The filter is only stable well below the sample rate, so a higher band is brought down.
pub fn Noise.tune(edit self, hertz: F64, rate: F64) {
  @step = 2.0 * (pi * min(hertz / rate, 0.16)).sin()
}

pub fn Noise.hiss(edit self) -> F64 {
  @low += @step * @band
  @band += @step * (@white() - @low - 0.6 * @band)
  @band
}

// One sample of a sawtooth wave, with its jump rounded off so that high notes don't alias.
pub fn sawtooth(phase: F64, step: F64) -> F64 {
  plain = 2.0 * phase - 1.0
  if phase < step {
    t = phase / step
    plain - (2.0 * t - t * t - 1.0)
  } else if phase > 1.0 - step {
    t = (phase - 1.0) / step
    plain - (t * t + 2.0 * t + 1.0)
  } else {
    plain
  }
}
