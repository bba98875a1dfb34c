// The major scale and its chords. Pitches here are counted in semitones above the key's tonic.
import ./pitch { octave }

const major: [Int; 7] = [0, 2, 4, 5, 7, 9, 11]

// Degree 0 is the tonic, 7 is the tonic above it, and -1 is the note below it.
pub fn degree_pitch(degree: Int) -> Int {
  degree.floor_div(7) * octave + major[degree.floor_mod(7)]
}

pub fn is_in_scale(pitch: Int) -> Bool { major.has(pitch.floor_mod(octave)) }

// Returns the pitch that's `steps` notes up the scale, or down it if that's negative.
pub fn step_from(pitch: Int, steps: Int) -> Int {
  in_octave = major.count(note => note <= pitch.floor_mod(octave)) - 1
  degree_pitch(pitch.floor_div(octave) * 7 + in_octave + steps)
}

// Each chord is named for the degree that it's built on, counting from one as musicians do.
pub type Chord = one | two | three | four | five | six

// The root is tone 0, the third is tone 1 and the fifth is tone 2.
pub fn Chord.tone(self, index: Int) -> Int { degree_pitch(Int(self) + 2 * index).floor_mod(octave) }

pub fn Chord.has_as(self, index: Int, pitch: Int) -> Bool {
  pitch.floor_mod(octave) == @tone(index)
}

pub fn Chord.has(self, pitch: Int) -> Bool {
  @has_as(0, pitch) or @has_as(1, pitch) or @has_as(2, pitch)
}

expect [-3, -1, 0, 4, 7].map(degree_pitch) == [-5, -1, 0, 7, 12]
expect step_from(4, 1) == 5 and step_from(0, -2) == -3 and step_from(-13, 1) == -12
expect [0, 1, 2].map(index => Chord.six.tone(index)) == [9, 0, 4]
expect Chord.five.has(-1) and not Chord.five.has(0)
