import random

import ../arranging/arrangement { arrange }
import ../music/phrase { Note }
import ../music/song { Song }
import ../music/style { Style }
import ../people/group { Group }
import ./career { Career }
import ./saved { from_code }

// `code` is what follows "?career=" in a link.
pub fn linked_career(code: Str) -> Career {
  saved = from_code(code) else panic("that isn't a career's code")
  Career(saved.seed, saved.choices)
}

// Plays a whole career, with choices that the seed decides.
pub fn random_career(seed: Int) -> Career {
  var career = Career(seed, []), rng = random.new(seed)
  while career.next_chapter() is some(chapter) {
    count = chapter.scene_for(career.song, career.group_before(chapter)).choices.size
    expect career.decide(rng.below(count))
  }

  career
}

// The tempo, and the notes that each singer has in each line.
pub fn sound_of(song: Song, group: Group) -> (Style, List<List<Note>>) {
  arrangement = arrange(song, group)
  (arrangement.style, arrangement.lines.flat_map(sung => sung.phrases.map(phrase => phrase.notes)))
}
