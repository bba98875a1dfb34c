// The ways that the song is played over the years. `swing` is the share of a beat that its first
// half takes.
pub table Style | label: Str            | beats_a_minute: F64 | swing: F64 {
  doo_wop       | "street-corner swing" | 132.0               | 0.63
  ballad        | "a slow ballad"       | 108.0               | 0.58
  disco         | "disco"               | 126.0               | 0.5
}
