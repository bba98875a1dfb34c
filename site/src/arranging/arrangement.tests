import ../music/phrase { line_ticks }
import ../music/song { answer_start, compose }
import ../music/scale { is_in_scale }
import ../people/group { Feeling, seats }
import ../people/helpers { quintet, without }

const hit = compose(2)

fn pitches(phrase: Phrase) -> List<Int> { phrase.notes.map(note => note.pitch) }

// What a singer is singing `tick` ticks into the song.
fn Arrangement.note_at(self, seat: Seat, tick: Int) -> Note? {
  sung = try @lines.get(tick.floor_div(line_ticks))
  sung.phrases[seat].note_at(tick.floor_mod(line_ticks))
}

fn singing_at(arrangement: Arrangement, tick: Int) -> List<Seat> {
  seats.filter(seat => arrangement.note_at(seat, tick) is not none)
}

test "the key follows the lead, and sinks with the years" {
  expect pitches(hit.lines[0].melody) == [0, 2, 4, 2, 4, 2, 0, -1, -3]
  expect pitches(arrange(hit, quintet()).lines[0].phrases[0])
    == [66, 68, 70, 68, 70, 68, 66, 65, 63]
  by_bass = arrange(hit, Group { ..quintet(), lead: 4 })
  expect pitches(by_bass.lines[0].phrases[4]) == [49, 51, 53, 51, 53, 51, 49, 48, 46]
  expect arrange(hit, Group { ..quintet(), year: 1982 }).tonic == 61
}

test "a soloist sings the bridge in his own octave, and the lead sings the rest" {
  arrangement = arrange(hit, Group { ..quintet(), soloist: 3 })
  expect arrangement.lines.map(sung => sung.front?.seat) == [0, 0, 3, 0, 0]
  expect arrangement.lines[2].front?.tonic == arrangement.tonic - 12
}

test "each answer is sung alone" {
  arrangement = arrange(hit, quintet())
  expect [0, 1, 2, 3].map(line => singing_at(arrangement, line * 64 + answer_start))
    == [[2], [3], [1], [4]]
  expect singing_at(arrangement, 40) == seats
}

test "an answer that nobody covers is a whole bar of silence" {
  arrangement = arrange(hit, without([3, 4]))
  for tick in answer_start..line_ticks { expect singing_at(arrangement, 3 * 64 + tick) == [] }
}

test "an empty stage is silent" {
  arrangement = arrange(hit, without(seats))
  for tick in 0..hit.ticks() { expect singing_at(arrangement, tick) == [] }
}

test "everyone with a part sings, and holds a note of the chord" (seed: u16, group: Group) {
  tune = compose(seed)
  arrangement = arrange(tune, group)
  for i, sung in arrangement.lines {
    last_tick = tune.lines[i].held_note().start + 13
    for seat in seats {
      if sung.casting.parts[seat] is none { continue }
      note = sung.phrases[seat].note_at(last_tick) else panic("someone with a part is silent")
      expect tune.lines[i].chord_at(last_tick).has(note.pitch - arrangement.tonic)
    }
  }
}

fn words(phrase: Phrase) -> Text { phrase.notes.map(note => note.syllable.text).join(" ") }

fn bonded(a: Seat, b: Seat, feeling: Feeling) -> Group {
  var group = quintet()
  group.set_bond(a, b, feeling, "today")
  group
}

test "the lead's friend sings her words, within a sixth of her and never clashing" (seed: u16) {
  for sung in arrange(compose(seed), bonded(0, 2, :friends)).lines {
    for i, note in sung.phrases[0].notes {
      friends = sung.phrases[2].notes[i]
      expect friends == Note { ..note, pitch: friends.pitch }
      expect (friends.pitch - note.pitch).abs() is 3 | 4 | 5 | 7 | 8 | 9
    }
  }
}

test "two friends in the back move together" {
  sung = arrange(hit, bonded(1, 2, :friends)).lines[1]
  expect sung.manners == [:plain, :guiding, :following(1), :plain, :plain]
  expect words(sung.phrases[1]) == "sha- la- la la sha- la- la la ah"
  expect words(sung.phrases[2]) == words(sung.phrases[1])
}

test "the lead's rival only hums, but keeps his own answer" {
  arrangement = arrange(hit, bonded(0, 3, :rivals))
  expect words(arrangement.lines[0].phrases[3]) == "mm mm mm"
  expect words(arrangement.lines[1].phrases[3]) == "mm mm mm whoa- oh- oh yeah"
}

test "rivals in the back each hold back on the line that the other answers" {
  lines = arrange(hit, bonded(2, 4, :rivals)).lines
  expect lines.map(sung => sung.manners[4]) == [:holding_back(2), :plain, :plain, :plain, :plain]
  expect lines.map(sung => sung.manners[2]) == [:plain, :plain, :plain, :holding_back(4), :plain]
}

test "an ambitious singer runs over the long note, but not as the lead or behind a rival" {
  var group = bonded(0, 3, :rivals)
  for edit singer in group.singers[..4] { singer.ambition = "birth" }
  sung = arrange(hit, group).lines[0]
  expect sung.flourish_start == [none, 36, 36, none, none]
  expect sung.phrases[1].notes.count(note => note.end - note.start == 1) == 8
  expect sung.phrases[4].notes.count(note => note.end - note.start == 1) == 0
}

test "every note is in the key" (seed: u16, group: Group) {
  arrangement = arrange(compose(seed), group)
  for sung in arrangement.lines {
    for phrase in sung.phrases {
      expect phrase.notes.all(note => is_in_scale(note.pitch - arrangement.tonic))
    }
  }
}

test "a soloist who's there always gets the bridge" (seed: u16, group: Group) {
  if group.soloist is some(seat) and group.is_present(seat) and leader(group) is not none {
    expect arrange(compose(seed), group).lines[2].front?.seat == seat
  }
}

test "whoever is told to add a flourish sings its run, and nobody else does" (
  seed: u16,
  group: Group,
) {
  for sung in arrange(compose(seed), group).lines {
    for seat in seats {
      quick = sung.phrases[seat].notes.filter(note => note.end - note.start == 1)
      run = sung.flourish_start[seat].map(start => List.filled_by(8, i => start + i))
      expect quick.map(note => note.start) == (run else [])
    }
  }
}

test "whoever is told to hold back only hums, and a follower keeps to the friend's words" (
  seed: u16,
  group: Group,
) {
  tune = compose(seed)
  for i, sung in arrange(tune, group).lines {
    // Flourishes and answers come after this, and nobody follows those.
    last_start = tune.lines[i].held_note().start
    for seat in seats {
      notes = sung.phrases[seat].notes
      if sung.manners[seat] is :holding_back(_) {
        expect notes.all(note => (note.syllable.vowel == :mm) == (note.start < answer_start))
      }

      if sung.manners[seat] is :following(friend) {
        expect entries(notes, last_start) == entries(sung.phrases[friend].notes, last_start)
      }
    }
  }
}

fn entries(notes: [Note], last_start: Int) -> List<(Int, Text)> {
  notes.filter(note => note.start <= last_start).map(note => (note.start, note.syllable.text))
}
