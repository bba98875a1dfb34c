// Writes the group's one hit: two verse lines, a bridge, the hook, and a tag that ends it.
import random { Rng }

import ./lyrics
import ./part { Part }
import ./phrase { Note, Phrase, bar_ticks, line_ticks }
import ./pitch { Range }
import ./scale { Chord, step_from }
import ./syllable { Syllable, syllables }

// The tune stays within this octave, in semitones above the tonic.
pub const compass = Range { low: -5, high: 7 }

// The bridge keeps to the top of it, so that a second singer can usually find an octave to suit.
pub const bridge_compass = Range { low: 0, high: 7 }

pub type Section = verse | bridge | hook | tag

// There's a chord for each bar. Each line but the tag ends with a bar in which everyone stops, and
// one backing part sings the `answer` alone.
pub type Line {
  pub readonly section: Section,
  pub readonly chords: List<Chord>,
  pub readonly melody: Phrase,
  pub readonly answer: Part?,
}
  where compass.low <= melody.range.low
    and melody.range.high <= compass.high
    and leaves_room(melody)
  claim if @section == :bridge { @melody.range == bridge_compass }

// A melody's last note starts at least a bar before the answer, and is over in time for it.
fn leaves_room(melody: Phrase) -> Bool {
  melody.notes.last() is some(held)
    and held.start + bar_ticks <= answer_start
    and held.end <= answer_start
}

pub data Song { title: Text, lines: List<Line> } where lines.size <= line_names.size

pub const line_names: List<Text> = ["first line", "second line", "bridge", "hook", "ending"]

pub const answer_start: Int = 3 * bar_ticks

pub fn Line.chord_at(self, tick: Int) -> Chord { @chords[min(tick / bar_ticks, @chords.size - 1)] }

// Every line comes to rest on one long note.
pub fn Line.held_note(self) -> Note { @melody.notes.last() else panic("a line has no notes") }

pub fn Song.ticks(self) -> Int {
  last = @lines.last() else return 0
  (@lines.size - 1) * line_ticks + last.held_note().end
}

const verse_chords: List<List<Chord>> = [
  [:one, :six, :four, :five],
  [:one, :six, :two, :five],
  [:one, :three, :four, :five],
  [:one, :four, :six, :five],
]

const bridge_chords: List<List<Chord>> = [
  [:four, :one, :two, :five],
  [:six, :three, :four, :five],
  [:four, :five, :six, :five],
]

const hook_chords: List<List<Chord>> = [[:four, :five, :one, :four], [:two, :five, :one, :six]]

// The lengths of four syllables, which fill a bar.
const rhythms: List<List<Int>> = [
  [6, 2, 4, 4],
  [4, 2, 6, 4],
  [6, 2, 6, 2],
  [4, 4, 6, 2],
  [2, 4, 6, 4],
]

// The pitches that a line's five stressed syllables aim for.
const verse_shapes: List<List<Int>> = [
  [4, 0, 4, 0, -3],
  [-5, 0, 4, 2, 0],
  [0, 4, 4, -1, -3],
  [4, 7, 4, 0, 2],
]

const bridge_shapes: List<List<Int>> = [[0, 5, 7, 4, 5], [5, 2, 4, 7, 5], [5, 0, 2, 7, 4]]
const hook_shapes: List<List<Int>> = [[5, 5, 7, 2, 0], [0, 5, 2, -1, 0], [5, 0, -1, 2, 0]]

pub fn compose(seed: Int) -> Song {
  var rng = random.stream(seed, 0)
  (verse, refrain) = (pick(edit rng, lyrics.verses), pick(edit rng, lyrics.refrains))
  (chords, shape) = (pick(edit rng, verse_chords), pick(edit rng, verse_shapes))
  rhythm = pick(edit rng, rhythms) + pick(edit rng, rhythms)

  // The second line starts as the first did, and then turns the other way.
  reply = [shape[0], shape[1], shape[2], shape[3] + 3, if shape[4] < 0 { 4 } else { -3 }]
  lift = pick(edit rng, rhythms)

  first = Sketch { chords, shape, rhythm }
  second = Sketch { chords, shape: reply, rhythm }
  bridge = Sketch {
    chords: pick(edit rng, bridge_chords),
    shape: pick(edit rng, bridge_shapes),
    rhythm: lift + lift,
  }

  hook = Sketch { chords: pick(edit rng, hook_chords), shape: pick(edit rng, hook_shapes), rhythm }

  Song {
    title: refrain.title,
    lines: [
      first.set_to(verse.first, :verse, :middle),
      second.set_to(verse.second, :verse, :low),
      bridge.set_to(refrain.bridge, :bridge, :high),
      hook.set_to(refrain.hook, :hook, :bass),
      tag(syllables(refrain.hook)),
    ],
  }
}

fn pick<T: Copy>(edit rng: Rng, items: [T]) -> T { items[rng.below(items.size)] }

data Sketch { chords: List<Chord>, shape: List<Int>, rhythm: List<Int> }

// Puts each stressed syllable on a note of its chord, and walks between those on the others.
fn Sketch.set_to(self, words: Str, section: Section, answer: Part) -> Line {
  range = if section == :bridge { bridge_compass } else { compass }
  stresses = List.filled_by(5, i => {
    range.best(pitch => if @chords[i / 2].has(pitch) { (pitch - @shape[i]).abs() } else { 99 })
  })

  var melody = Phrase(range), start = 0
  for i, syllable in syllables(words) {
    aim = if i % 2 == 0 { stresses[i / 2] } else { between(stresses[i / 2], stresses[i / 2 + 1]) }
    end = start + (@rhythm.get(i) else bar_ticks)
    melody.sing(Note { start, end, pitch: aim.clamp(range.low, range.high), syllable })
    start = end
  }

  Line { section, chords: @chords, melody, answer }
}

// Returns a note that leads by step into `to`.
fn between(from: Int, to: Int) -> Int {
  step_from(to, if from > to or (from == to and to <= 0) { 1 } else { -1 })
}

// Repeats the hook's last three syllables slowly, and comes down to the tonic.
fn tag(hook: [Syllable]) -> Line {
  var melody = Phrase(compass)
  melody.sing(Note { start: 0, end: 8, pitch: 2, syllable: hook[6] })
  melody.sing(Note { start: 8, end: 16, pitch: -1, syllable: hook[7] })
  melody.sing(Note { start: 16, end: 40, pitch: 0, syllable: hook[8] })
  Line { section: :tag, chords: [:five, :one], melody, answer: none }
}
