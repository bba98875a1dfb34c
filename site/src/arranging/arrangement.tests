import ../music/song { answer_start, compose }
import ../people/group { seats }
import ../people/helpers { quintet, without }

const hit = compose(2)

fn pitches(phrase: Phrase) -> List<Int> { phrase.notes.map(note => note.pitch) }

fn singing_at(arrangement: Arrangement, tick: Int) -> List<Seat> {
  seats.filter(seat => arrangement.note_at(seat, tick) is not none)
}

test "the key follows the lead, and sinks with the years" {
  expect pitches(hit.lines[0].melody) == [0, 2, 4, 2, 4, 2, 0, -1, -3]
  expect pitches(arrange(hit, quintet()).lines[0].phrases[0])
    == [66, 68, 70, 68, 70, 68, 66, 65, 63]
  by_bass = arrange(hit, Group { ..quintet(), lead: 4 })
  expect pitches(by_bass.lines[0].phrases[4]) == [49, 51, 53, 51, 53, 51, 49, 48, 46]
  expect arrange(hit, Group { ..quintet(), year: 1982 }).tonic == 61
}

test "a soloist sings the bridge in his own octave, and the lead sings the rest" {
  arrangement = arrange(hit, Group { ..quintet(), soloist: 3 })
  expect arrangement.lines.map(sung => sung.front?.seat) == [0, 0, 3, 0, 0]
  expect arrangement.lines[2].front?.tonic == arrangement.tonic - 12
}

test "each answer is sung alone" {
  arrangement = arrange(hit, quintet())
  expect [0, 1, 2, 3].map(line => singing_at(arrangement, line * 64 + answer_start))
    == [[2], [3], [1], [4]]
  expect singing_at(arrangement, 40) == seats
}

test "an answer that nobody covers is a whole bar of silence" {
  arrangement = arrange(hit, without([3, 4]))
  for tick in answer_start..line_ticks { expect singing_at(arrangement, 3 * 64 + tick) == [] }
}

test "an empty stage is silent" {
  arrangement = arrange(hit, without(seats))
  for tick in 0..hit.ticks() { expect singing_at(arrangement, tick) == [] }
}

test "everyone with a part sings, and holds a note of the chord" (seed: u16, group: Group) {
  tune = compose(seed)
  arrangement = arrange(tune, group)
  for i, sung in arrangement.lines {
    last_tick = tune.lines[i].held_note().end - 1
    for seat in seats {
      if sung.casting.parts[seat] is none { continue }
      note = sung.phrases[seat].note_at(last_tick) else panic("someone with a part is silent")
      expect tune.lines[i].chord_at(last_tick).has(note.pitch - arrangement.tonic)
    }
  }
}
