// Writes one backing singer's notes for one line.
import ../music/part { Part, register }
import ../music/phrase { Note, Phrase, bar_ticks }
import ../music/pitch { Range, octave }
import ../music/scale { is_in_scale, step_from }
import ../music/song { Line, answer_start }
import ../music/style { Style }
import ./figures { Stroke }
import ./manner { Manner }

// What a singer has to go by. `others` has, for each seat, what's been written so far.
pub data Setting { line: Line, tonic: Int, style: Style, part: Part, others: [Phrase; 5] }

// Costs are in semitones, so this outweighs any leap.
const forbidden = 1000

// Whether a voice is heard before the line's last bar, and not during it.
pub spec fn leaves_answer_clear(phrase: Phrase) -> Bool {
  phrase.entry() < answer_start and phrase.is_over_by(answer_start)
}

// Sings from the start of the line to the end of its long note.
pub fn sing_body(edit phrase: Phrase, setting: Setting, manner: Manner) {
  proved require if manner is :following(friend) { leaves_answer_clear(setting.others[friend]) }
  claim phrase.range == old phrase.range
  claim leaves_answer_clear(phrase)

  if manner is :following(friend) { return follow(edit phrase, setting, setting.others[friend]) }
  figure = match manner {
    :holding_back(_) => figures.hum()
    :guiding => figures.duet()
    _ if setting.part == :bass => figures.bass(setting.style)
    else => figures.harmony(setting.style)
  }

  held = setting.line.held_note()
  for start in 0..held.start by bar_ticks { sing_figure(edit phrase, setting, start, figure) }
  ending = if manner is :holding_back(_) { figure } else { figures.held(held.end - held.start) }
  sing_figure(edit phrase, setting, held.start, ending)
}

// Breaks away from the long note at `start`, as high up as the part allows.
pub fn sing_flourish(edit phrase: Phrase, setting: Setting, start: Int) {
  claim phrase.range == old phrase.range
  claim leaves_answer_clear(phrase)

  held = setting.line.held_note()
  anchor = setting.chord_note_near(phrase, start, setting.home(phrase).high - 4)
  sing_around(edit phrase, setting, start, figures.flourish(held.end - start), anchor)
}

pub fn sing_answer(edit phrase: Phrase, setting: Setting) {
  claim phrase.range == old phrase.range and phrase.entry() <= (old phrase).entry()
  claim if setting.part != :lead {
    phrase.notes.last() is some(last) and last.start >= answer_start
  }

  sing_figure(edit phrase, setting, answer_start, figures.answer(setting.part))
}

// Sings a friend's words in a friend's rhythm, as close to them as is sweet.
fn follow(edit phrase: Phrase, setting: Setting, friend: Phrase) {
  claim phrase.range == old phrase.range
  claim if leaves_answer_clear(friend) { leaves_answer_clear(phrase) }

  side = if phrase.range.middle() > friend.range.middle() { 1 } else { -1 }
  for note in friend.notes {
    phrase.sing_best(
      note.start,
      note.end,
      note.syllable,
      pitch => setting.harmony_cost(pitch, note, side),
    )
  }
}

// `side` is 1 for a singer who'd rather be above the friend's note, and -1 for one below it.
fn Setting.harmony_cost(self, pitch: Int, friends_note: Note, side: Int) -> Int {
  chord = @line.chord_at(friends_note.start)
  gap = pitch - friends_note.pitch
  leaves_chord = chord.has(friends_note.pitch - @tonic) and not chord.has(pitch - @tonic)
  if gap == 0 or leaves_chord or not is_in_scale(pitch - @tonic) { return forbidden }
  wrong_side = if gap * side < 0 { 4 } else { 0 }
  gap.abs() + harshness(gap.abs() % octave) + wrong_side + 2 * @crowding(pitch, friends_note.start)
}

// Thirds and sixths are sweetest, fourths, fifths and octaves will do, and the rest clash.
table harshness(interval: Int) -> Int {
  3 or 4 or 8 or 9 => 0
  0 or 5 or 7      => 4
  else             => forbidden
}

// Whether a phrase finishes with the last stroke of a figure that began at `start`.
spec fn ends_as(phrase: Phrase, start: Int, figure: [Stroke]) -> Bool {
  last = figure.last() else return true
  phrase.notes.last()?.start == start + last.start and phrase.is_over_by(start + last.end)
}

fn sing_figure(edit phrase: Phrase, setting: Setting, start: Int, figure: [Stroke]) {
  claim phrase.range == old phrase.range and phrase.entry() <= (old phrase).entry()
  claim ends_as(phrase, start, figure)

  sing_around(edit phrase, setting, start, figure, setting.anchor(phrase, start))
}

fn sing_around(edit phrase: Phrase, setting: Setting, start: Int, figure: [Stroke], anchor: Int) {
  claim phrase.range == old phrase.range and phrase.entry() <= (old phrase).entry()
  claim ends_as(phrase, start, figure)

  for stroke in figure {
    aim = setting.tonic + step_from(anchor - setting.tonic, stroke.step)
    phrase.sing_best(
      start + stroke.start,
      start + stroke.end,
      stroke.syllable,
      pitch => distance(pitch, aim),
    )
  }
}

// If a note is out of reach, the same one in another octave is the next best.
fn distance(pitch: Int, aim: Int) -> Int {
  (pitch - aim).abs() + (if (pitch - aim) % octave == 0 { 0 } else { forbidden })
}

// The stretch of a singer's range in which their part lies.
fn Setting.home(self, phrase: Phrase) -> Range {
  phrase.range.shared_with(register(@part)) else phrase.range
}

// Chooses the note that a figure is built on. The bass takes the chord's root, and the others fill
// in whatever the chord still lacks.
fn Setting.anchor(self, phrase: Phrase, tick: Int) -> Int {
  if @part != :bass {
    return @chord_note_near(phrase, tick, @home(phrase).middle() - 1)
  }

  phrase.range.best(pitch => {
    if @line.chord_at(tick).has_as(0, pitch - @tonic) { pitch } else { forbidden }
  })
}

// Leaves room above the note, for a figure to climb into.
fn Setting.chord_note_near(self, phrase: Phrase, tick: Int, aim: Int) -> Int {
  phrase.range.best(pitch => {
    if not @line.chord_at(tick).has(pitch - @tonic) { return forbidden }
    squeeze = if phrase.range.has(pitch + 4) { 0 } else { 20 }
    (pitch - aim).abs() + squeeze + @crowding(pitch, tick)
  })
}

// How much a pitch would repeat what the others are singing.
fn Setting.crowding(self, pitch: Int, tick: Int) -> Int {
  @others.sum(other => {
    note = other.notes.first_where(note => note.end > tick) else return 0
    if note.pitch == pitch { 8 } else if (note.pitch - pitch) % octave == 0 { 4 } else { 0 }
  })
}
