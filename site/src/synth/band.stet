// Performs a score: a throat for each track and a drummer, mixed to stereo in a hall.
import ../people/group { Seat }
import ./drums { Drummer }
import ./hall { Hall }
import ./score { Score }
import ./throat { Throat }

// The singers' mouths move once in this many samples.
const block_size = 64

// A voice's peaks are several times its average level, so this leaves room for five of them.
const master_volume = 0.6

pub type Band {
  throats: List<Throat>,
  seats: List<Seat>,
  pans: List<F64>,
  drummer: Drummer,
  left_hall: Hall,
  right_hall: Hall,
  rate: F64,
  time: F64,
  // If there's a singer here, the others are turned down.
  pub focus: Seat? = none,
  voice: List<F64> = List.filled(block_size, 0.0),
  left: List<F64> = List.filled(block_size, 0.0),
  right: List<F64> = List.filled(block_size, 0.0),
}

// `from` is how many seconds into the score to start.
pub fn Band.new(score: Score, rate: F64, from: F64 = 0.0, focus: Seat? = none) -> Band {
  Band {
    throats: List.filled_by(score.tracks.size, i => {
      Throat(score.tracks[i].cues, score.tracks[i].timbre, rate, score.tracks[i].seat)
    }),
    seats: score.tracks.map(track => track.seat),
    pans: score.tracks.map(track => track.pan),
    drummer: Drummer(score.hits, rate),
    left_hall: Hall(1.0, rate),
    right_hall: Hall(1.07, rate),
    rate,
    time: from,
    focus,
  }
}

// Writes the next samples, left and right in turn.
pub fn Band.fill(edit self, edit out: [F32]) {
  for at in 0..out.size by 2 * block_size {
    frames = min(block_size, (out.size - at) / 2)
    @mix(frames)
    for i in 0..frames {
      (left, right) = (@left[i], @right[i])
      out[at + 2 * i] = limited(master_volume * (left + @left_hall.pass(left)))
      out[at + 2 * i + 1] = limited(master_volume * (right + @right_hall.pass(right)))
    }

    @time += F64(frames) / @rate
  }
}

fn Band.mix(edit self, frames: Int) {
  @drummer.play(@time, edit @left[..frames])
  for i in 0..frames { @right[i] = @left[i] }
  for track in 0..@throats.size {
    @throats[track].sing(@time, edit @voice[..frames])
    volume = match @focus {
      some(chosen) => if chosen == @seats[track] { 1.3 } else { 0.15 }
      none => 1.0
    }

    (to_left, to_right) =
      ((1.0 - @pans[track]).sqrt() * volume, (1.0 + @pans[track]).sqrt() * volume)
    for i in 0..frames {
      @left[i] += @voice[i] * to_left
      @right[i] += @voice[i] * to_right
    }
  }
}

// Leaves quiet sound as it is, and rounds off a peak before it can clip.
fn limited(sample: F64) -> F32 {
  F32(sample / (1.0 + sample * sample * sample * sample).sqrt().sqrt())
}
