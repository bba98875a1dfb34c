// Converts between the song's ticks and the seconds of a performance, which may swing.
import ./phrase { beat_ticks, line_ticks }
import ./style { Style }

// The drummer gets this many beats to count the singers in.
pub const count_in_beats = 1

pub fn seconds_at(style: Style, tick: Int) -> F64 {
  swing = style.swing
  within_beat = [0.0, swing / 2.0, swing, (1.0 + swing) / 2.0][tick.floor_mod(beat_ticks)]
  (F64(tick.floor_div(beat_ticks) + count_in_beats) + within_beat) * 60.0 / style.beats_a_minute
}

// Neither swing nor rounding can reorder two ticks, anywhere in a song's five lines.
pub proof fn later_ticks_come_later(style: Style, earlier: Int, later: Int) {
  require 0 <= earlier < later <= 5 * line_ticks

  claim seconds_at(style, earlier) + 0.05 <= seconds_at(style, later)
  claim 0.4 <= seconds_at(style, earlier) and seconds_at(style, later) <= 60.0
}

// The result has a fraction, and is negative during the count-in.
pub fn tick_at(style: Style, seconds: F64) -> F64 {
  beats = seconds * style.beats_a_minute / 60.0 - F64(count_in_beats)
  (into, swing) = (beats - beats.floor(), style.swing)
  halves = if into < swing { into / swing } else { 1.0 + (into - swing) / (1.0 - swing) }
  (beats.floor() + halves / 2.0) * F64(beat_ticks)
}

expect seconds_at(:disco, 80) == 10.0

test "ticks and seconds agree" (style: Style, tick: u8) {
  expect (tick_at(style, seconds_at(style, tick)) - F64(tick)).abs() < 0.001
}
