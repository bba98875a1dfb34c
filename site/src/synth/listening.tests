// Measures sound, as an ear would.
import math { tau }

pub fn loudness(samples: [F64]) -> F64 {
  (samples.sum(sample => sample * sample) / F64(samples.size)).sqrt()
}

// Finds the shortest delay after which the wave repeats itself, and returns that as a MIDI pitch.
pub fn heard_pitch(samples: [F64], rate: F64) -> F64 {
  longest = (rate / 60.0).to_int_clamped(1, 2000)
  mismatches = List.filled_by(longest, delay => mismatch(samples, delay, samples.size - longest))
  limit = 0.15 * (mismatches.max() else 0.0)
  var delay = mismatches.find_where(amount => amount > limit) else panic("there is no tone")
  while mismatches[delay] > limit or mismatches[delay + 1] < mismatches[delay] { delay += 1 }
  69.0 + 12.0 * (rate / F64(delay) / 440.0).log2()
}

fn mismatch(samples: [F64], delay: Int, count: Int) -> F64 {
  var total = 0.0
  for i in 0..count {
    gap = samples[i] - samples[i + delay]
    total += gap * gap
  }

  total
}

// How many times a second a pitch wavers, and by how many semitones either way.
pub data Vibrato { hertz: F64, width: F64 }

// Takes the pitch fifty times a second, and finds the wave from 3 to 8 Hz that fits that best.
pub fn heard_vibrato(samples: [F64], rate: F64) -> Vibrato {
  step = (rate / 50.0).to_int_clamped(1, 4000)
  pitches = List.filled_by(samples.size / step - 1, i => {
    heard_pitch(samples[i * step..][..step * 3 / 2], rate)
  })

  middle = pitches.sum() / F64(pitches.size)
  var best = Vibrato { hertz: 0.0, width: 0.0 }
  for hundredths in 300..800 {
    hertz = F64(hundredths) / 100.0
    var sine = 0.0, cosine = 0.0
    for i, pitch in pitches {
      angle = tau * hertz * F64(i) / 50.0
      sine += (pitch - middle) * angle.sin()
      cosine += (pitch - middle) * angle.cos()
    }

    width = 2.0 * (sine * sine + cosine * cosine).sqrt() / F64(pitches.size)
    if width > best.width { best = Vibrato { hertz, width } }
  }

  best
}
