// Arranges the song for the group as it is now. Everything that's heard or drawn comes from here.
import ../music/part { Part, backing_parts }
import ../music/phrase { Note, Phrase, beat_ticks, is_transposed }
import ../music/song { Line, Song, answer_start, line_names }
import ../music/style { Style }
import ../people/group { Group, Seat, by_seat }
import ./backing { Setting, leaves_answer_clear }
import ./casting { Casting, cast, leader }
import ./front { Front, choose_tonic, front_of, is_open_key, ousted_soloist }
import ./manner { Manner, adds_flourish, manner_of }

// Each seat has one phrase, which is empty if that singer has no part. A flourish begins a beat
// into the line's long note.
pub data SungLine {
  front: Front?,
  answer: Part?,
  casting: Casting,
  phrases: [Phrase; 5],
  manners: [Manner; 5],
  flourish_start: [Int?; 5],
}

pub type Arrangement {
  pub readonly tonic: Int,
  pub readonly style: Style,
  pub readonly lines: List<SungLine>,
}
  claim @lines.size <= line_names.size

// Nobody sings outside the range that they have this year, and nobody who has left sings at all.
spec fn is_singable(sung: SungLine, group: Group) -> Bool {
  every seat: Seat {
    every note in sung.phrases[seat].notes {
      group.is_present(seat) and group.range(seat).has(note.pitch)
    }
  }
}

// Whoever's at the front sings the whole melody and nothing else, in some octave of the key. If the
// group has a leader, someone's always at the front, and the leader never changes octave.
spec fn keeps_melody(sung: SungLine, line: Line, group: Group, tonic: Int) -> Bool {
  match sung.front {
    some(front) => is_transposed(sung.phrases[front.seat].notes, line.melody.notes, front.tonic)
      and (front.tonic - tonic) % 12 == 0
      and (if leader(group) == front.seat { front.tonic == tonic } else { line.section == :bridge })
    none => leader(group) is none
  }
}

// The bridge goes to the soloist if they're there, and every other line goes to the leader.
pub spec fn due_at_front(line: Line, group: Group) -> Seat? {
  if line.section == :bridge and group.soloist is some(seat) and group.is_present(seat) {
    return seat
  }

  leader(group)
}

// The parts are given out as `cast` says, and a singer who has none is silent.
spec fn follows_casting(sung: SungLine, line: Line, group: Group) -> Bool {
  sung.casting == cast(group, sung.front?.seat, line.answer) and every seat: Seat {
    if sung.casting.parts[seat] is none { sung.phrases[seat].notes.is_empty() }
  }
}

// Everyone who has a part is heard before the line's last bar. That bar is for whoever has the
// answer and nobody else, so an answer that nobody covers is a bar of silence.
spec fn is_heard(sung: SungLine) -> Bool {
  every seat: Seat {
    if sung.casting.parts[seat] is some(part) {
      sings_part(sung.phrases[seat], part != :lead and part == sung.answer)
    }
  }
}

spec fn sings_part(phrase: Phrase, has_answer: Bool) -> Bool {
  if not has_answer { return leaves_answer_clear(phrase) }
  phrase.entry() < answer_start and phrase.notes.last() is some(last) and last.start >= answer_start
}

// Each singer is told to sing as their feelings have it. A flourish starts during the long note.
spec fn follows_feelings(sung: SungLine, line: Line, group: Group) -> Bool {
  sung.answer == line.answer and every seat: Seat {
    sung.manners[seat] == manner_of(group, sung.casting, line.answer, seat)
      and if adds_flourish(group, sung.casting, line.answer, seat) {
        sung.flourish_start[seat] == line.held_note().start + beat_ticks
      } else {
        sung.flourish_start[seat] is none
      }
  }
}

pub fn arrange(song: Song, group: Group) -> Arrangement {
  claim result.lines.size == song.lines.size and result.style == group.style
  claim every sung in result.lines { is_singable(sung, group) }
  claim every sung in result.lines { is_heard(sung) }
  claim every i, line in song.lines { keeps_melody(result.lines[i], line, group, result.tonic) }
  claim every i, line in song.lines { result.lines[i].front?.seat == due_at_front(line, group) }
  claim every i, line in song.lines { follows_casting(result.lines[i], line, group) }
  claim every i, line in song.lines { follows_feelings(result.lines[i], line, group) }
  claim if group.sound_check.tonic is some(asked) and is_open_key(song, group, asked) {
    result.tonic == asked
  }

  tonic = choose_tonic(song, group)
  Arrangement {
    tonic,
    style: group.style,
    lines: song.lines.map(line => arrange_line(line, group, tonic, front_of(line, group, tonic))),
  }
}

// Whoever's said to lose the bridge is just who's heard to.
pub proof fn the_ousted_soloist_is_heard_to_go(
  song: Song,
  before: Group,
  after: Group,
  seat: Seat,
) {
  claim if arrange(song, before) returns then and arrange(song, after) returns now {
    every i, line in song.lines {
      if line.section == :bridge {
        (ousted_soloist(before, after) == seat)
          == (then.lines[i].front?.seat == seat
            and leader(before) != seat
            and after.is_present(seat)
            and now.lines[i].front?.seat != seat)
      }
    }
  }
}

fn arrange_line(line: Line, group: Group, tonic: Int, front: Front?) -> SungLine {
  proved require if front is some(f) {
    group.is_present(f.seat) and line.melody.fits(group.range(f.seat), f.tonic)
  }

  claim result.front == front
    and is_singable(result, group)
    and follows_casting(result, line, group)
  claim follows_feelings(result, line, group)
  claim is_heard(result)
  claim if front is some(f) {
    is_transposed(result.phrases[f.seat].notes, line.melody.notes, f.tonic)
  }

  casting = cast(group, front?.seat, line.answer)
  var sung = SungLine {
    front,
    answer: line.answer,
    casting,
    phrases: by_seat(seat => Phrase(group.range(seat))),
    manners: by_seat(seat => manner_of(group, casting, line.answer, seat)),
    flourish_start: by_seat(seat => if adds_flourish(group, casting, line.answer, seat) {
      line.held_note().start + beat_ticks
    } else {
      none
    }),
  }

  if front is some(f) {
    sung.phrases[f.seat] = line.melody.transposed(group.range(f.seat), f.tonic)
  }

  // The parts are written from the top down, so a friend's notes are there to be followed. The
  // ornaments come last, since nobody follows those.
  spec unbacked = sung
  for done, part in backing_parts {
    // The melody is already in place, and writing the backing never touches it.
    invariant only_backing_changed(sung, unbacked)
    invariant every seat: Seat {
      if casting.parts[seat] is some(own) and Int(own) <= done {
        leaves_answer_clear(sung.phrases[seat])
      }
    }

    sung.write_body(line, group.style, tonic, part)
  }

  for done, part in backing_parts {
    invariant only_backing_changed(sung, unbacked)
    invariant every seat: Seat {
      if casting.parts[seat] is some(own) {
        sings_part(sung.phrases[seat], 0 < Int(own) <= done and own == line.answer)
      }
    }

    sung.write_ornaments(line, group.style, tonic, part)
  }

  sung
}

spec fn only_backing_changed(after: SungLine, before: SungLine) -> Bool {
  after == SungLine { ..before, phrases: after.phrases } and every seat: Seat {
    after.phrases[seat].range == before.phrases[seat].range
      and (before.casting.is_backing(seat) or after.phrases[seat] == before.phrases[seat])
  }
}

fn SungLine.write_body(edit self, line: Line, style: Style, tonic: Int, part: Part) {
  proved require every seat: Seat {
    if @casting.parts[seat] == part and @manners[seat] is :following(friend) {
      leaves_answer_clear(@phrases[friend])
    }
  }

  claim if part != :lead { only_backing_changed(self, old self) }
  claim every seat: Seat {
    if @casting.parts[seat] == part {
      leaves_answer_clear(@phrases[seat])
    } else {
      @phrases[seat] == old @phrases[seat]
    }
  }

  seat = @casting.singer_of(part) else return
  setting = Setting { line, tonic, style, part, others: @phrases }
  backing.sing_body(edit @phrases[seat], setting, @manners[seat])
}

fn SungLine.write_ornaments(edit self, line: Line, style: Style, tonic: Int, part: Part) {
  claim if part != :lead { only_backing_changed(self, old self) }
  claim every seat: Seat {
    if @casting.parts[seat] != part {
      @phrases[seat] == old @phrases[seat]
    } else if part != :lead and leaves_answer_clear(old @phrases[seat]) {
      sings_part(@phrases[seat], part == line.answer)
    }
  }

  seat = @casting.singer_of(part) else return
  setting = Setting { line, tonic, style, part, others: @phrases }
  if @flourish_start[seat] is some(start) {
    backing.sing_flourish(edit @phrases[seat], setting, start)
  }

  if line.answer == part { backing.sing_answer(edit @phrases[seat], setting) }
}

// Whether two groups sing the song at one tempo, with the same notes from each singer.
pub fn sound_alike(song: Song, one: Group, other: Group) -> Bool {
  one.style == other.style and arrange(song, one).notes() == arrange(song, other).notes()
}

fn Arrangement.notes(self) -> List<List<Note>> {
  @lines.flat_map(sung => sung.phrases.map(phrase => phrase.notes))
}
