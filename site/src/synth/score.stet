// Turns an arrangement into what the synthesizer needs: notes in seconds, and a sound for each
// voice.
import ../arranging/arrangement { Arrangement, SungLine }
import ../music/phrase { line_ticks }
import ../music/song { Song, answer_start }
import ../music/timing { seconds_at }
import ../people/group { Group, Seat, seats }
import ../people/singer { first_year }
import ./drums { Hit, hits }
import ./mouth { first_consonant, last_consonant }
import ./throat { Cue, Timbre }

// `pan` runs from -1 on the left to 1 on the right.
pub data Track { cues: List<Cue>, timbre: Timbre, pan: F64 }

// There's a track for each seat.
pub data Score { tracks: List<Track>, hits: List<Hit>, seconds: F64 }

// A singer starts a syllable early, so that its vowel lands on the beat.
const anticipation = 0.035

// The hall rings for this long after the last note.
const ring_seconds = 1.2

pub fn score_of(song: Song, group: Group, arrangement: Arrangement) -> Score {
  Score {
    tracks: seats.map(seat => Track {
      cues: cues_of(arrangement, seat),
      timbre: timbre_of(group, seat),
      pan: F64(group.spot(seat)) * 0.32,
    }),
    hits: hits(arrangement.style, song.ticks() - 20),
    seconds: seconds_at(arrangement.style, song.ticks()) + ring_seconds,
  }
}

fn cues_of(arrangement: Arrangement, seat: Seat) -> List<Cue> {
  var cues = List<Cue>()
  for i, sung in arrangement.lines {
    for note in sung.phrases[seat].notes {
      cues.push(Cue {
        start: seconds_at(arrangement.style, i * line_ticks + note.start) - anticipation,
        end: seconds_at(arrangement.style, i * line_ticks + note.end) - anticipation,
        pitch: F64(note.pitch),
        level: level_of(sung, seat, note.start),
        vowel: note.syllable.vowel,
        onset: first_consonant(note.syllable),
        coda: last_consonant(note.syllable),
      })
    }
  }

  cues
}

fn level_of(sung: SungLine, seat: Seat, tick: Int) -> F64 {
  if sung.front?.seat == seat or tick >= answer_start { return 0.125 }
  if sung.flourish_start[seat] is some(start) and tick >= start { return 0.1 }
  match sung.manners[seat] {
    :holding_back(_) => 0.022
    :following(_) | :guiding => 0.068
    :plain => if sung.casting.parts[seat] == :bass { 0.08 } else { 0.048 }
  }
}

// With age a voice darkens, gets breathier, and its vibrato slows and widens.
fn timbre_of(group: Group, seat: Seat) -> Timbre {
  singer = group.singers[seat]
  wear = F64(group.year - first_year) / 20.0 + F64(singer.strain) / 5.0
  Timbre {
    brightness: 0.94 + F64(singer.young_range().low - 38) * 0.011 - wear * 0.02,
    vibrato: 0.2 + wear * 0.1,
    vibrato_hertz: 5.9 - F64(seat) * 0.17 - wear * 0.35,
    breath: 0.05 + wear * 0.1,
  }
}
