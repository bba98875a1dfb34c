fn ah(start: Int, end: Int, pitch: Int) -> Note {
  Note { start, end, pitch, syllable: Syllable { text: "ah", vowel: :ah } }
}

test "a new note cuts short the one that's sounding, and replaces those after it" {
  var phrase = Phrase(Range { low: 60, high: 72 })
  phrase.sing(ah(0, 4, 60))
  phrase.sing(ah(4, 12, 62))
  phrase.sing(ah(12, 16, 64))
  phrase.sing(ah(8, 10, 72))
  expect phrase.notes == [ah(0, 4, 60), ah(4, 8, 62), ah(8, 10, 72)]
  expect phrase.note_at(8) == ah(8, 10, 72) and phrase.note_at(10) is none
}
