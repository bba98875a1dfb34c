import ../arranging/arrangement { arrange }
import ../music/song { compose }
import ../music/timing { tick_at }
import ../people/group { Seat, seats }
import ../story/playing { linked_career }
import ./band { Band }
import ./listening { loudness }

test "each half has just that line's notes, at their own tempo, and the halves don't overlap" (
  seed: u16,
  first: Group,
  second: Group,
) {
  (song, line) = (compose(seed), Int(seed) % 5)
  comparison = Comparison { line, first, second }
  (score, changeover) = (comparison.score(song), comparison.changeover(song))
  expect score.tracks.map(track => track.seat) == seats + seats
  expect score.hits.map(hit => hit.time) == score.hits.map(hit => hit.time).sorted()
  for half, group in [first, second] {
    (from, to) = if half == 0 { (0.0, changeover) } else { (changeover, score.seconds) }
    for seat, phrase in arrange(song, group).lines[line].phrases {
      cues = score.tracks[5 * half + seat].cues
      expect cues.map(cue => cue.pitch) == phrase.notes.map(note => F64(note.pitch))
      expect cues.all(cue => from < cue.start < cue.end < to)

      // The stage is at the note that's heard, which starts 0.035 s early.
      for i, cue in cues {
        tick = tick_at(group.style, comparison.moment(song, cue.start + 0.035))
        expect (tick - F64(64 * line + phrase.notes[i].start)).abs() < 0.001
      }
    }
  }
}

test "the first line's answer is a gap their way, and is heard your way, in Pearl's voice" {
  career = linked_career("6-2221ma")
  comparison = Comparison { line: 0, first: career.latest().their_way(), second: career.latest() }

  // A half is 17 beats at 132 a minute, and the answer starts after 13.
  expect (comparison.changeover(career.song) - 7.727).abs() < 0.001
  levels = [(6.2, none), (13.93, none), (13.93, some(Seat(0))), (13.93, some(Seat(1)))].map(
    ((from, focus)) => {
      var band = Band(comparison.score(career.song), 8000.0, from: from, focus: focus)
      var samples = List.filled(16000, F32(0.0))
      band.fill(edit samples)
      loudness(samples.map(sample => F64(sample)))
    }
  )

  expect levels[1] > 0.04 and levels[0] < levels[1] / 5.0
  expect levels[2] > levels[1] and levels[3] < levels[1] / 3.0
}
