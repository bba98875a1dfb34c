// Pitches are MIDI numbers, so each step is a semitone and 60 is middle C.

pub const octave = 12

// The pitches from `low` to `high`, including both.
pub data Range { low: Int, high: Int } where low <= high

pub fn Range.has(self, pitch: Int) -> Bool { @low <= pitch <= @high }

pub fn Range.width(self) -> Int { @high - @low }

pub fn Range.middle(self) -> Int { @low + @width() / 2 }

pub fn Range.shared_with(self, other: Range) -> Range? {
  claim every pitch: Int {
    (result is some(shared) and shared.has(pitch)) == (@has(pitch) and other.has(pitch))
  }

  (low, high) = (max(@low, other.low), min(@high, other.high))
  if low <= high { Range { low, high } } else { none }
}

// Returns the pitch that costs least, or the lowest of several. Every backing note is chosen here,
// so no musical preference can take a singer out of their range.
pub fn Range.best(self, cost: pure fn(Int) -> Int) -> Int {
  claim @has(result)
  claim every pitch in @low..=@high { cost(result) <= cost(pitch) }

  var best = @low, least = cost(@low)
  for pitch in @low..=@high {
    invariant least == cost(best) and every tried in @low..pitch { least <= cost(tried) }

    this_cost = cost(pitch)
    if this_cost < least { (best, least) = (pitch, this_cost) }
  }

  best
}

const names: List<Text> = ["C", "D♭", "D", "E♭", "E", "F", "F♯", "G", "A♭", "A", "B♭", "B"]

pub fn key_name(pitch: Int) -> Text { names[pitch.floor_mod(octave)] }

pub fn pitch_name(pitch: Int) -> Text { "{key_name(pitch)}{pitch.floor_div(octave) - 1}" }

expect [49, 50, 60, 61].filter(pitch => Range { low: 50, high: 60 }.has(pitch)) == [50, 60]
expect pitch_name(60) == "C4" and pitch_name(46) == "B♭2"
expect Range { low: 50, high: 60 }.best(pitch => (pitch - 72).abs()) == 60
expect Range { low: 50, high: 60 }.best(pitch => (pitch - 55).abs()) == 55
