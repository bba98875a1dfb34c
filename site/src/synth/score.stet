// Turns an arrangement into what the synthesizer needs: notes in seconds, and a sound for each
// voice.
import ../arranging/arrangement { Arrangement, SungLine, arrange, due_at_front }
import ../arranging/casting { leader }
import ../music/phrase { Note, beat_ticks, line_ticks }
import ../music/song { Line, Song, answer_start }
import ../music/style { Style }
import ../music/timing { later_ticks_come_later, seconds_at }
import ../people/group { Group, Seat, seats }
import ../people/singer { first_year }
import ./drums { Hit, hits }
import ./mouth { first_consonant, last_consonant }
import ./throat { Cue, Timbre }

// `pan` runs from -1 on the left to 1 on the right.
pub data Track { seat: Seat, cues: List<Cue>, timbre: Timbre, pan: F64 }

// A performance has a track for each seat.
pub data Score { tracks: List<Track>, hits: List<Hit>, seconds: F64 }

// A singer starts a syllable early, so that its vowel lands on the beat.
const anticipation = 0.035

// The hall rings for this long after the last note.
pub const ring_seconds = 1.2

// The song's last note lasts for six beats. The drummer stops after the first, so that the voices
// end alone.
const unaccompanied_ticks: Int = 5 * beat_ticks

// When a singer makes the sound that's written for this tick of this line.
spec fn time_of(style: Style, line: Int, tick: Int) -> F64 {
  opaque

  seconds_at(style, line * line_ticks + tick) - anticipation
}

// Whether a cue has the rhythm and the vowel of this note of this line, and can be heard. No note
// is under a seventh of the level of another, so none is drowned out.
spec fn is_sung_as(cue: Cue, style: Style, line: Int, note: Note) -> Bool {
  cue.start == time_of(style, line, note.start)
    and cue.end == time_of(style, line, note.end)
    and cue.vowel == note.syllable.vowel
    and 0.02 <= cue.level <= 0.13
}

spec fn is_cue_for(cue: Cue, style: Style, line: Int, note: Note) -> Bool {
  is_sung_as(cue, style, line, note) and identical(cue.pitch, F64(note.pitch))
}

// Each note has some length, and has ended before any later one starts.
spec fn is_one_at_a_time(cues: [Cue]) -> Bool {
  every later in 0..cues.size {
    cues[later].start < cues[later].end
      and every earlier in 0..later { cues[earlier].end <= cues[later].start }
  }
}

spec fn has_every_note(cues: [Cue], arrangement: Arrangement, seat: Seat) -> Bool {
  every i, sung in arrangement.lines {
    every note in sung.phrases[seat].notes {
      any cue in cues { is_cue_for(cue, arrangement.style, i, note) }
    }
  }
}

spec fn has_nothing_else(cues: [Cue], arrangement: Arrangement, seat: Seat) -> Bool {
  every cue in cues {
    any i, sung in arrangement.lines {
      any note in sung.phrases[seat].notes { is_cue_for(cue, arrangement.style, i, note) }
    }
  }
}

// Whether a track has each note of a line's melody, on time and `shift` semitones higher.
spec fn has_melody(cues: [Cue], style: Style, i: Int, line: Line, shift: Int) -> Bool {
  every note in line.melody.notes {
    any cue in cues {
      is_sung_as(cue, style, i, note) and identical(cue.pitch, F64(note.pitch + shift))
    }
  }
}

// Whoever's due at the front has each line's melody in this key. Only a soloist changes octave.
spec fn is_in_key(tracks: [Track], song: Song, group: Group, tonic: Int) -> Bool {
  every i, line in song.lines {
    if due_at_front(line, group) is some(seat) {
      any shift: Int {
        (shift - tonic) % 12 == 0
          and (shift == tonic or leader(group) != seat)
          and has_melody(tracks[seat].cues, group.style, i, line, shift)
      }
    }
  }
}

// This arranges the song itself, so that nobody can hand it another group's arrangement.
pub fn score_of(song: Song, group: Group) -> Score {
  claim result.tracks.size == 5

  // Nobody sings outside this year's range, and nobody who has left sings at all.
  claim every seat: Seat {
    every cue in result.tracks[seat].cues {
      group.is_present(seat)
        and F64(group.range(seat).low) <= cue.pitch <= F64(group.range(seat).high)
    }
  }

  // Nobody takes two notes at once, within a line or from one line to the next.
  claim every seat: Seat { is_one_at_a_time(result.tracks[seat].cues) }

  // The melody is the same in every key, and whoever sings it.
  claim any tonic: Int { is_in_key(result.tracks, song, group, tonic) }

  // What's played is what's arranged, and so what's drawn, note for note.
  claim every seat: Seat {
    has_every_note(result.tracks[seat].cues, arrange(song, group), seat)
      and has_nothing_else(result.tracks[seat].cues, arrange(song, group), seat)
  }

  arrangement = arrange(song, group)
  tracks = seats.map(seat => Track {
    seat,
    cues: cues_of(arrangement, seat),
    timbre: timbre_of(group, seat),
    pan: F64(group.spot(seat)) * 0.32,
  })

  prove every i, line in song.lines {
    if arrangement.lines[i].front is some(front) {
      has_melody(tracks[front.seat].cues, group.style, i, line, front.tonic)
    }
  }

  prove every seat: Seat {
    every cue in tracks[seat].cues {
      any pitch in group.range(seat).low..=group.range(seat).high {
        identical(cue.pitch, F64(pitch))
      }
    }
  }

  prove is_in_key(tracks, song, group, arrangement.tonic)
  Score {
    tracks,
    hits: hits(arrangement.style, song.ticks() - unaccompanied_ticks),
    seconds: seconds_at(arrangement.style, song.ticks()) + ring_seconds,
  }
}

fn cues_of(arrangement: Arrangement, seat: Seat) -> List<Cue> {
  claim is_one_at_a_time(result)
  claim has_every_note(result, arrangement, seat)
  claim has_nothing_else(result, arrangement, seat)

  var cues = List<Cue>()
  for i, sung in arrangement.lines {
    // A line's cues are over by the time that the next line begins.
    invariant is_one_at_a_time(cues)
    invariant every cue in cues { cue.end <= time_of(arrangement.style, i, 0) }

    proof keeps_order(arrangement.style, i, 0, line_ticks)
    cues.append(cues_of_line(arrangement.style, i, sung, seat))
  }

  cues
}

fn cues_of_line(style: Style, line: Int, sung: SungLine, seat: Seat) -> List<Cue> {
  proved require 0 <= line < 5
  spec notes = sung.phrases[seat].notes
  claim result.size == notes.size
  claim every i, note in notes { is_cue_for(result[i], style, line, note) }
  claim is_one_at_a_time(result)
  claim every cue in result {
    time_of(style, line, 0) <= cue.start and cue.end <= time_of(style, line + 1, 0)
  }

  prove every earlier in 0..=line_ticks {
    every later in earlier..=line_ticks {
      time_of(style, line, earlier) <= time_of(style, line, later)
        and (earlier == later or time_of(style, line, earlier) < time_of(style, line, later))
    }
  } by {
    keeps_order(style, line, earlier, later)
  }

  proof keeps_order(style, line, 0, line_ticks)
  sung.phrases[seat].notes.map(note => Cue {
    start: seconds_at(style, line * line_ticks + note.start) - anticipation,
    end: seconds_at(style, line * line_ticks + note.end) - anticipation,
    pitch: F64(note.pitch),
    level: level_of(sung, seat, note.start),
    vowel: note.syllable.vowel,
    onset: first_consonant(note.syllable),
    coda: last_consonant(note.syllable),
  })
}

proof fn keeps_order(style: Style, line: Int, earlier: Int, later: Int) {
  require 0 <= line < 5 and 0 <= earlier <= later <= line_ticks

  claim time_of(style, line, earlier) <= time_of(style, line, later)
  claim if earlier < later { time_of(style, line, earlier) < time_of(style, line, later) }
  claim time_of(style, line, line_ticks) == time_of(style, line + 1, 0)

  if earlier < later {
    later_ticks_come_later(style, line * line_ticks + earlier, line * line_ticks + later)
  }
}

fn level_of(sung: SungLine, seat: Seat, tick: Int) -> F64 {
  if sung.front?.seat == seat or tick >= answer_start { return 0.125 }
  if sung.flourish_start[seat] is some(start) and tick >= start { return 0.1 }
  match sung.manners[seat] {
    :holding_back(_) => 0.022
    :following(_) | :guiding => 0.068
    :plain => if sung.casting.parts[seat] == :bass { 0.08 } else { 0.048 }
  }
}

// With age a voice darkens, gets breathier, and its vibrato slows and widens.
fn timbre_of(group: Group, seat: Seat) -> Timbre {
  singer = group.singers[seat]
  wear = F64(group.year - first_year) / 20.0 + F64(singer.strain) / 5.0
  Timbre {
    brightness: 0.94 + F64(singer.young_range().low - 38) * 0.011 - wear * 0.02,
    vibrato: 0.2 + wear * 0.1,
    vibrato_hertz: 5.9 - F64(seat) * 0.17 - wear * 0.35,
    breath: 0.05 + wear * 0.1,
  }
}
