// Measures sound, as an ear would.

pub fn loudness(samples: [F64]) -> F64 {
  (samples.sum(sample => sample * sample) / F64(samples.size)).sqrt()
}

// Finds the shortest delay after which the wave repeats itself, and returns that as a MIDI pitch.
pub fn heard_pitch(samples: [F64], rate: F64) -> F64 {
  longest = (rate / 60.0).to_int_clamped(1, 2000)
  mismatches = List.filled_by(longest, delay => mismatch(samples, delay, samples.size - longest))
  limit = 0.15 * (mismatches.max() else 0.0)
  var delay = mismatches.find_where(amount => amount > limit) else panic("there is no tone")
  while mismatches[delay] > limit or mismatches[delay + 1] < mismatches[delay] { delay += 1 }
  69.0 + 12.0 * (rate / F64(delay) / 440.0).log2()
}

fn mismatch(samples: [F64], delay: Int, count: Int) -> F64 {
  var total = 0.0
  for i in 0..count {
    gap = samples[i] - samples[i + delay]
    total += gap * gap
  }

  total
}
