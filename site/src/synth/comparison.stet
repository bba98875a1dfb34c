// One line of the song twice, back to back, as two groups sing it.
import ../music/phrase { beat_ticks, line_ticks }
import ../music/song { Song }
import ../music/style { Style }
import ../music/timing { count_in_beats, seconds_at }
import ../people/group { Group }
import ./drums { Hit }
import ./score { Score, Track, ring_seconds, score_of }
import ./throat { Cue }

pub data Comparison { line: Int, first: Group, second: Group }

// When a line's count-in starts in a whole performance, when the line does, and when it ends.
data Span { count_in: F64, start: F64, end: F64 }

fn span_of(song: Song, style: Style, line: Int) -> Span {
  start = line * line_ticks
  Span {
    count_in: seconds_at(style, start - count_in_beats * beat_ticks),
    start: seconds_at(style, start),
    end: seconds_at(style, min(start + line_ticks, song.ticks())),
  }
}

// How many seconds in the second group takes over.
pub fn Comparison.changeover(self, song: Song) -> F64 {
  span = span_of(song, @first.style, @line)
  span.end - span.count_in
}

// The moment of a whole performance that's heard this far into the comparison.
pub fn Comparison.moment(self, song: Song, seconds: F64) -> F64 {
  into_second = seconds - @changeover(song)
  if into_second < 0.0 { return span_of(song, @first.style, @line).count_in + seconds }
  span = span_of(song, @second.style, @line)
  min(span.count_in + into_second, span.end)
}

// A singer has a track for each time, since their voice and their place may have changed.
pub fn Comparison.score(self, song: Song) -> Score {
  first = excerpt(song, @first, @line, 0.0)
  second = excerpt(song, @second, @line, @changeover(song))
  Score {
    tracks: first.tracks + second.tracks,
    hits: first.hits + second.hits,
    seconds: second.seconds,
  }
}

// One line of a performance, moved so that its count-in comes at `from`.
fn excerpt(song: Song, group: Group, line: Int, from: F64) -> Score {
  (whole, span) = (score_of(song, group), span_of(song, group.style, line))
  delay = from - span.count_in
  Score {
    // A note is started a little early, so it's known by where it ends.
    tracks: whole.tracks.map(track => Track {
      ..track,
      cues: track.cues
        .filter(cue => span.start < cue.end <= span.end)
        .map(cue => Cue { ..cue, start: cue.start + delay, end: cue.end + delay }),
    }),
    hits: whole.hits
      .filter(hit => span.count_in <= hit.time < span.end)
      .map(hit => Hit { ..hit, time: hit.time + delay }),
    seconds: span.end + delay + ring_seconds,
  }
}
