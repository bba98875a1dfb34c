// What the player has asked for in one performance: a key, and a singer for any backing part.
import ../music/part { Part, backing_parts }
import ./group { Seat }

// Whatever is none is left to the singers.
pub data SoundCheck {
  tonic: Int? = none,
  high: Seat? = none,
  middle: Seat? = none,
  low: Seat? = none,
  bass: Seat? = none,
}

pub fn SoundCheck.is_empty(self) -> Bool { self == SoundCheck {} }

pub fn SoundCheck.singer_of(self, part: Part) -> Seat? {
  match part {
    :lead => none
    :high => @high
    :middle => @middle
    :low => @low
    :bass => @bass
  }
}

pub fn SoundCheck.set(edit self, part: Part, singer: Seat?) {
  match part {
    :lead => panic("the top line is given in a scene")
    :high => @high = singer
    :middle => @middle = singer
    :low => @low = singer
    :bass => @bass = singer
  }
}

// Only a damaged link names one singer for two parts, and this then gives the higher.
pub fn SoundCheck.part_of(self, seat: Seat) -> Part? {
  claim if result is some(part) { @singer_of(part) == seat }
  claim every part: Part {
    if @singer_of(part) == seat { result is not none }
  }

  if @high == seat { return :high }
  if @middle == seat { return :middle }
  if @low == seat { return :low }
  if @bass == seat { :bass } else { none }
}

// Names a singer for a backing part, or with none leaves it to them. That takes back whatever was
// asked of the part, or of the singer.
pub fn SoundCheck.naming(self, part: Part, singer: Seat?) -> SoundCheck {
  claim result.tonic == @tonic and result.singer_of(part) == singer
  claim every other: Part {
    if other != part {
      result.singer_of(other) == if @singer_of(other) == singer { none } else { @singer_of(other) }
    }
  }

  var next = copy self
  for other in backing_parts {
    if @singer_of(other) == singer { next.set(other, none) }
  }

  next.set(part, singer)
  next
}

expect SoundCheck { high: 0, middle: 1, bass: 3 }.naming(:middle, 0)
  == SoundCheck { middle: 0, bass: 3 }

expect SoundCheck { tonic: 60, high: 0, low: 2 }.naming(:high, none)
  == SoundCheck { tonic: 60, low: 2 }
