import ./pitch { Range }

// The five parts of the song.
pub table Part | label: Str {
  lead         | "top line"
  high         | "high harmony"
  middle       | "middle harmony"
  low          | "low harmony"
  bass         | "bass part"
}

pub const backing_parts: List<Part> = [:high, :middle, :low, :bass]

// Where a part lies. The lead has no place of its own, since the key follows whoever sings it.
pub table register(part: Part) -> Range {
  :lead   => Range { low: 36, high: 84 }
  :high   => Range { low: 64, high: 77 }
  :middle => Range { low: 57, high: 69 }
  :low    => Range { low: 50, high: 62 }
  :bass   => Range { low: 39, high: 53 }
}
