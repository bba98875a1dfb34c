// Records a score as a WAV file.
import ../synth/band { Band }
import ../synth/score { Score }
import ../synth/wav

const rate = 32000

// Records a quarter of a second at a time, so that the page keeps moving meanwhile.
pub fn record(score: Score) -> List<u8> {
  pieces = (score.seconds * 4.0).ceil().to_int_clamped(1, 1000)
  var band = Band(score, F64(rate)), samples = List.filled(rate / 2, F32(0.0))
  var bytes = wav.header(u32(pieces * rate / 4), rate)
  for _ in 0..pieces {
    band.fill(edit samples)
    wav.add_samples(edit bytes, samples)
    await sleep(1ms)
  }

  bytes
}
