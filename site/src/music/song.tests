import ./scale { is_in_scale }

test "every line of the lyrics has nine syllables" {
  for verse in lyrics.verses {
    expect syllables(verse.first).size == 9 and syllables(verse.second).size == 9
  }

  for refrain in lyrics.refrains {
    expect syllables(refrain.bridge).size == 9 and syllables(refrain.hook).size == 9
  }
}

test "a tune stays in its scale, is stressed on its chords, and ends at home" (seed: u32) {
  song = compose(seed)
  for line in song.lines {
    for i, note in line.melody.notes {
      expect is_in_scale(note.pitch)
      if i % 2 == 0 { expect line.chord_at(note.start).has(note.pitch) }
    }

    if line.answer is not none {
      expect line.melody.notes.size == 9 and line.held_note().end == answer_start
    }
  }

  expect song.lines[3].held_note().pitch == 0 and song.lines[4].held_note().pitch == 0
  expect song.ticks() == 296
}

test "each backing part has one answer" (seed: u32) {
  expect compose(seed).lines.filter_map(line => line.answer) == [:middle, :low, :high, :bass]
}

test "a seed always gives the same song, and other seeds give others" {
  expect compose(7) == compose(7)
  tunes = List.filled_by(30, seed => {
    compose(seed).lines.flat_map(line => line.melody.notes.map(note => note.pitch))
  })

  expect Set.of(tunes).size >= 27
}
