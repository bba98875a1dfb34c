// Writes one backing singer's notes for one line.
import ../music/part { Part, register }
import ../music/phrase { Phrase, bar_ticks }
import ../music/pitch { octave }
import ../music/scale { step_from }
import ../music/song { Line, answer_start }
import ../music/style { Style }
import ./figures { Stroke }

// What a singer has to go by. `others` are the voices that have been written so far.
pub data Setting { line: Line, tonic: Int, style: Style, part: Part, others: List<Phrase> }

// Costs are in semitones, so this outweighs any leap.
const forbidden = 1000

pub fn sing_plainly(edit phrase: Phrase, setting: Setting) {
  claim phrase.range == old phrase.range

  figure = if setting.part == :bass {
    figures.bass(setting.style)
  } else {
    figures.harmony(setting.style)
  }

  held = setting.line.held_note()
  for start in 0..held.start by bar_ticks { sing_figure(edit phrase, setting, start, figure) }
  sing_figure(edit phrase, setting, held.start, figures.held(held.end - held.start))
}

pub fn sing_answer(edit phrase: Phrase, setting: Setting) {
  claim phrase.range == old phrase.range

  sing_figure(edit phrase, setting, answer_start, figures.answer(setting.part))
}

fn sing_figure(edit phrase: Phrase, setting: Setting, start: Int, figure: [Stroke]) {
  claim phrase.range == old phrase.range

  anchor = setting.anchor(phrase, start) - setting.tonic
  for stroke in figure {
    aim = setting.tonic + step_from(anchor, stroke.step)
    phrase.sing_best(start + stroke.start, start + stroke.end, stroke.syllable, pitch => {
      setting.distance(pitch, aim)
    })
  }
}

// If a note is out of reach, the same one in another octave is the next best.
fn Setting.distance(self, pitch: Int, aim: Int) -> Int {
  (pitch - aim).abs() + (if (pitch - aim) % octave == 0 { 0 } else { forbidden })
}

// Chooses the chord note that a figure is built on. The bass takes the root, and the others fill in
// whatever the chord still lacks.
fn Setting.anchor(self, phrase: Phrase, tick: Int) -> Int {
  chord = @line.chord_at(tick)
  home = phrase.range.shared_with(register(@part)) else phrase.range
  aim = if @part == :bass { home.low + 3 } else { home.middle() }
  phrase.range.best(pitch => {
    fits = if @part == :bass { chord.has_as(0, pitch - @tonic) } else { chord.has(pitch - @tonic) }
    if fits { (pitch - aim).abs() + @crowding(pitch, tick) } else { forbidden }
  })
}

// How much a pitch would repeat what the others are singing.
fn Setting.crowding(self, pitch: Int, tick: Int) -> Int {
  if @part == :bass { return 0 }
  @others.sum(other => {
    note = other.notes.first_where(note => note.end > tick) else return 0
    if note.pitch == pitch { 8 } else if (note.pitch - pitch) % octave == 0 { 4 } else { 0 }
  })
}
