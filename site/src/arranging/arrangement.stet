// Arranges the song for the group as it is now. Everything that's heard or drawn comes from here.
import ../music/part { Part }
import ../music/phrase { Note, Phrase, is_transposed, line_ticks }
import ../music/song { Line, Song }
import ../music/style { Style }
import ../people/group { Group, Seat }
import ./backing { Setting }
import ./casting { Casting, cast, leader }
import ./front { Front, choose_tonic, front_of }

// Each seat has one phrase, which is empty if that singer has no part.
pub data SungLine { front: Front?, casting: Casting, phrases: [Phrase; 5] }

pub type Arrangement {
  pub readonly tonic: Int,
  pub readonly style: Style,
  pub readonly lines: List<SungLine>,
}

// Nobody sings outside the range that they have this year, and nobody who has left sings at all.
spec fn is_singable(sung: SungLine, group: Group) -> Bool {
  every seat: Seat {
    every note in sung.phrases[seat].notes {
      group.is_present(seat) and group.range(seat).has(note.pitch)
    }
  }
}

// Whoever's at the front sings the whole melody and nothing else, in some octave of the key. If the
// group has a leader, someone's always at the front, and the leader never changes octave.
spec fn keeps_melody(sung: SungLine, line: Line, group: Group, tonic: Int) -> Bool {
  match sung.front {
    some(front) => is_transposed(sung.phrases[front.seat].notes, line.melody.notes, front.tonic)
      and (front.tonic - tonic) % 12 == 0
      and (if leader(group) == front.seat { front.tonic == tonic } else { line.section == :bridge })
    none => leader(group) is none
  }
}

// The parts are given out as `cast` says, and a singer who has none is silent.
spec fn follows_casting(sung: SungLine, line: Line, group: Group) -> Bool {
  sung.casting == cast(group, sung.front?.seat, line.answer) and every seat: Seat {
    if sung.casting.parts[seat] is none { sung.phrases[seat].notes.is_empty() }
  }
}

pub fn arrange(song: Song, group: Group) -> Arrangement {
  claim result.lines.size == song.lines.size
  claim every sung in result.lines { is_singable(sung, group) }
  claim every i, line in song.lines { keeps_melody(result.lines[i], line, group, result.tonic) }
  claim every i, line in song.lines { follows_casting(result.lines[i], line, group) }

  tonic = choose_tonic(song, group)
  Arrangement {
    tonic,
    style: group.style,
    lines: song.lines.map(line => arrange_line(line, group, tonic, front_of(line, group, tonic))),
  }
}

fn arrange_line(line: Line, group: Group, tonic: Int, front: Front?) -> SungLine {
  proved require if front is some(f) {
    group.is_present(f.seat) and line.melody.fits(group.range(f.seat), f.tonic)
  }

  claim result.front == front
    and is_singable(result, group)
    and follows_casting(result, line, group)
  claim if front is some(f) {
    is_transposed(result.phrases[f.seat].notes, line.melody.notes, f.tonic)
  }

  casting = cast(group, front?.seat, line.answer)
  backing_phrases = back(line, group, tonic, casting)
  var phrases = backing_phrases
  if front is some(f) {
    phrases[f.seat] = line.melody.transposed(group.range(f.seat), f.tonic)
  }

  SungLine { front, casting, phrases }
}

fn back(line: Line, group: Group, tonic: Int, casting: Casting) -> [Phrase; 5] {
  claim every seat: Seat { result[seat].range == group.range(seat) }
  claim every seat: Seat {
    if casting.parts[seat] is none { result[seat].notes.is_empty() }
  }

  var phrases = [
    Phrase(group.range(0)), Phrase(group.range(1)), Phrase(group.range(2)), Phrase(group.range(3)),
    Phrase(group.range(4)),
  ]
  for part in [Part.high, Part.middle, Part.low, Part.bass] {
    seat = casting.singer_of(part) else continue
    setting = Setting { line, tonic, style: group.style, part, others: phrases.list() }
    backing.sing_plainly(edit phrases[seat], setting)
    if line.answer == part { backing.sing_answer(edit phrases[seat], setting) }
  }

  phrases
}

// What a singer is singing `tick` ticks into the song.
pub fn Arrangement.note_at(self, seat: Seat, tick: Int) -> Note? {
  sung = try @lines.get(tick.floor_div(line_ticks))
  sung.phrases[seat].note_at(tick.floor_mod(line_ticks))
}
