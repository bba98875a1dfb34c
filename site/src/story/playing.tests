// What the tests share for playing careers without a page.
import random { Rng }

import ../arranging/arrangement { arrange }
import ../arranging/front { Direction, choose_tonic, next_key }
import ../music/part { Part, backing_parts }
import ../music/phrase { Note }
import ../music/song { Song }
import ../music/style { Style }
import ../people/founding { found }
import ../people/group { Group, Seat, seats }
import ../people/sound_check { SoundCheck }
import ./career { Career, Take, replay }
import ./saved { from_code }
import ./scene { Choice }

// `code` is what follows "?career=" in a link.
pub fn linked_career(code: Str) -> Career {
  saved = from_code(code) else panic("that isn't a career's code")
  replay(saved, found(saved.seed))
}

// Plays a whole career, with choices that the seed decides, and if `is_meddling`, sound checks.
pub fn random_career(seed: Int, is_meddling: Bool = false) -> Career {
  var career = Career(seed, []), rng = random.new(seed)
  while career.next_chapter() is not none {
    expect career.decide(rng.below(next_choices(career).size))
    if is_meddling { meddle(edit career, edit rng) }
  }

  career
}

// The choices that the next scene offers.
pub fn next_choices(career: Career) -> List<Choice> {
  chapter = career.next_chapter() else return []
  chapter.scene_for(career.song, career.group_before(chapter)).choices
}

// The career that each of those choices leads to.
pub fn next_careers(career: Career) -> List<Career> {
  var careers = List<Career>()
  for index, choice in next_choices(career) {
    var after = copy career
    expect after.decide(index) and last_take(after).choice == choice
    careers.push(after)
  }

  careers
}

// A random career as it stood in the stairwell, and then at each of its performances.
pub fn random_stages(seed: Int, is_meddling: Bool = false) -> List<Career> {
  var career = Career(seed, []), stages = [career].list()
  for made in random_career(seed, is_meddling: is_meddling).takes {
    expect career.decide(next_choices(career).find(made.choice) else panic("that choice was made"))
    expect career.check_sound(made.group.sound_check)
    stages.push(career)
  }

  stages
}

pub fn last_take(career: Career) -> Take {
  career.takes.last() else panic("nothing's been decided")
}

// Presses things in the latest sound check. A request that's refused has to change nothing.
fn meddle(edit career: Career, edit rng: Rng) {
  for _ in 0..rng.below(12) {
    (seat, part) = (seats[rng.below(5)], backing_parts[rng.below(4)])
    is_accepted = career.refusal(seat, part) is none
    expect career.check_sound(career.latest().sound_check.naming(part, seat)) == is_accepted
  }

  if rng.below(2) == 0 {
    move_key(edit career, Direction.all[rng.below(2)], rng.below(9))
  }
}

// Presses Lower or Higher, as often as that does anything.
pub fn move_key(edit career: Career, direction: Direction, presses: Int) {
  for _ in 0..presses {
    group = career.latest()
    tonic = next_key(career.song, group, choose_tonic(career.song, group), direction) else return
    expect career.check_sound(SoundCheck { ..group.sound_check, tonic })
  }
}

// The tempo, and the notes that each singer has in each line.
pub fn sound_of(song: Song, group: Group) -> (Style, List<List<Note>>) {
  arrangement = arrange(song, group)
  (arrangement.style, arrangement.lines.flat_map(sung => sung.phrases.map(phrase => phrase.notes)))
}

pub fn seat_of(career: Career, name: Str) -> Seat {
  seats.first_where(seat => career.founders.name_of(seat) == name)
    else panic("nobody has that name")
}

// Names a singer for a part, in the latest performance's sound check.
pub fn ask(edit career: Career, name: Str, part: Part) {
  expect career.refusal(seat_of(career, name), part) is none
  expect career.check_sound(career.latest().sound_check.naming(part, seat_of(career, name)))
}
