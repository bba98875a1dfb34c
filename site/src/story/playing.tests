import random

import ../arranging/arrangement { arrange }
import ../music/part { Part }
import ../music/phrase { Note }
import ../music/song { Song }
import ../music/style { Style }
import ../people/group { Group, Seat, seats }
import ./career { Career }
import ./saved { from_code }

// `code` is what follows "?career=" in a link.
pub fn linked_career(code: Str) -> Career {
  saved = from_code(code) else panic("that isn't a career's code")
  Career(saved.seed, saved.choices)
}

// Plays a whole career, with choices that the seed decides.
pub fn random_career(seed: Int) -> Career {
  var career = Career(seed, []), rng = random.new(seed)
  while career.next_chapter() is some(chapter) {
    count = chapter.scene_for(career.song, career.group_before(chapter)).choices.size
    expect career.decide(rng.below(count))
  }

  career
}

// The tempo, and the notes that each singer has in each line.
pub fn sound_of(song: Song, group: Group) -> (Style, List<List<Note>>) {
  arrangement = arrange(song, group)
  (arrangement.style, arrangement.lines.flat_map(sung => sung.phrases.map(phrase => phrase.notes)))
}

pub fn latest(career: Career) -> Group { career.group_after(career.takes.size) }

pub fn seat_of(career: Career, name: Str) -> Seat {
  seats.first_where(seat => career.founders.name_of(seat) == name)
    else panic("nobody has that name")
}

// Names a singer for a part, in the latest performance's sound check.
pub fn ask(edit career: Career, name: Str, part: Part) {
  expect career.refusal(seat_of(career, name), part) is none
  expect career.check_sound(latest(career).sound_check.naming(part, seat_of(career, name)))
}
