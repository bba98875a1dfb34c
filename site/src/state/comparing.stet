// Compare, which plays one line as it's sung in two performances.
import ../people/group { Group }
import ../story/career { Take }
import ../story/chapters { Chapter }
import ../synth/comparison { Comparison }
import ./game
import ./player
import ./screen

// One of the two performances.
pub data Side { label: Text, chapter: Chapter, group: Group }

pub live sides: (Side, Side)? =
  sides_of(game.career.takes[..screen.position], screen.is_checking_sound)

// A comparison lasts through a pause, and is over when the player stops.
var wanted_line: Int? = none
pub live line = if player.is_playing or player.seconds > 0.0 { @wanted_line } else { none }
pub live comparison: Comparison? = if @line is some(line) { comparison_of(line) } else { none }

pub live is_first_side =
  @comparison is some(both) and player.seconds < both.changeover(game.career.song)

// The side that's on stage in place of the performance that's shown.
pub live earlier_side = if @is_first_side { @sides.map(both => both.0) } else { none }

fn sides_of(takes: [Take], is_checking_sound: Bool) -> (Side, Side)? {
  made = try takes.last()
  if is_checking_sound {
    return (
      Side { label: "Their way", chapter: made.chapter, group: made.group.their_way() },
      Side { label: "Your way", chapter: made.chapter, group: made.group },
    )
  }

  (side_of(try takes.get(takes.size - 2)), side_of(made))
}

fn side_of(made: Take) -> Side {
  Side {
    label: "{made.chapter.year}: {made.chapter.venue}",
    chapter: made.chapter,
    group: made.group,
  }
}

fn comparison_of(line: Int) -> Comparison? {
  (first, second) = try @sides
  Comparison { line, first: first.group, second: second.group }
}

pub fn play(line: Int, from: F64 = 0.0) {
  both = comparison_of(line) else return
  @wanted_line = line
  player.play(both.score(game.career.song), from: from)
}

// A song that's playing isn't a comparison, and goes on.
pub fn stop() {
  if @comparison is not none { player.stop() }
}

// Whatever is played next won't be taken for a comparison.
pub fn forget() { @wanted_line = none }
