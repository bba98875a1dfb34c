import ./listening { heard_pitch, loudness }

const rate = 48000.0

// Returns half a second of sound.
fn sung(cue: Cue) -> List<F64> {
  var throat = Throat([cue], Timbre { vibrato: 0.0 }, rate, 1), samples = List.filled(24000, 0.0)
  for at in 0..24000 by 96 { throat.sing(F64(at) / rate, edit samples[at..at + 96]) }
  samples
}

test "every vowel is in tune and about as loud, from the lowest note to the highest" {
  vowel = each(Vowel.ee, Vowel.ah, Vowel.oo, Vowel.er, Vowel.mm)
  pitch = each(36.0, 55.0, 69.0, 81.0)
  samples = sung(Cue { start: 0.0, end: 0.5, pitch, level: 0.1, vowel })
  expect (heard_pitch(samples[9600..12000], rate) - pitch).abs() < 0.25
  expect 0.08 < loudness(samples[9600..12000]) < 0.125
}

// A browser plays at its device's rate. The brightnesses are those of the lowest and highest
// voices.
test "every vowel of every voice is about as loud, at every rate that a device may have" {
  set_time_limit(120s)
  device_rate = each(8000, 11025, 12000, 16000, 22050, 24000, 32000, 44100, 48000, 96000, 192000)
  (brightness, pitch) = each((0.89, 36.0), (0.93, 60.0), (1.05, 57.0), (1.18, 58.0), (1.18, 81.0))
  for vowel in Vowel.all {
    cue = Cue { start: 0.0, end: 0.25, pitch, level: 0.1, vowel }
    var throat = Throat([cue], Timbre { brightness }, F64(device_rate), 1)
    var samples = List.filled(device_rate / 5 / 64 * 64, 0.0)
    for at in 0..samples.size by 64 {
      throat.sing(F64(at) / F64(device_rate), edit samples[at..at + 64])
    }

    expect 0.07 < loudness(samples[samples.size / 2..]) < 0.14
  }
}

test "a throat is silent before its note and after it" {
  samples = sung(Cue { start: 0.1, end: 0.2, pitch: 60.0, level: 0.1, vowel: :ah, onset: :sh })
  expect loudness(samples[..4700]) == 0.0 and loudness(samples[20000..]) == 0.0
  expect loudness(samples[7000..9000]) > 0.05
}
