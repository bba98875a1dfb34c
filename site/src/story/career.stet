// A group's whole history, which follows from a seed, the player's choices and their sound checks.
import ../arranging/front { ousted_soloist }
import ../arranging/requests { Refusal, favors_in, is_allowed, obstacle }
import ../music/part { Part }
import ../music/song { Song, compose }
import ../people/founding { found }
import ../people/group { Group, Seat, by_seat }
import ../people/sound_check { SoundCheck }
import ./chapters { Chapter }
import ./consequences { Consequences, consequences_of }
import ./effect { are_walk_outs, carry_out, is_lead_as_decided }
import ./saved { Saved }
import ./scene { Choice, foretells }

pub const most_favors = 3

// The group as it stood for one performance, with any sound check, and the decision that led there.
// `consequences` are the sound check's, and haven't yet come.
pub data Take {
  chapter: Chapter,
  question: Text,
  choice: Choice,
  walked_out: List<Seat>,
  group: Group,
  consequences: Consequences = Consequences {},
}

pub type Career {
  pub readonly song: Song,
  pub readonly founders: Group,
  pub readonly takes: List<Take>,
}
  // No career spends more than three favors, or has a sound check that isn't allowed.
  claim favors_spent(@takes) <= 3
  claim every made in @takes { is_allowed(@song, made.group) }
  // Sound checks gain each singer one heart at most, and never take their last.
  claim every seat: Seat { hearts_gained(@takes, seat) <= 1 }
  claim every made in @takes { made.consequences.fits(made.group) }

fn hearts_gained(takes: [Take], seat: Seat) -> Int {
  takes.count(made => made.consequences.hearts(seat) > 0)
}

fn favors_spent(takes: [Take]) -> Int { takes.sum(made => favors_in(made.group)) }

pub fn Career.new(seed: Int, choices: [Int]) -> Career {
  replay(Saved { seed, choices }, found(seed))
}

// Replays the choices and the sound checks as far as they make sense, since they may have come from
// a mangled link.
pub fn replay(saved: Saved, founders: Group) -> Career {
  var career = Career { song: compose(saved.seed), founders, takes: [] }
  for count in 0..=saved.choices.size {
    if count > 0 and not career.decide(saved.choices[count - 1]) { break }
    if saved.sound_checks.get(count) is some(asked) and not career.check_sound(asked) { break }
  }

  career
}

pub fn Career.next_chapter(self) -> Chapter? { Chapter.all.get(@takes.size) }

// The group as a chapter opens: as the last one left it, but older, and with the consequences of
// its sound check.
pub fn Career.group_before(self, chapter: Chapter) -> Group {
  claim result.sound_check.is_empty() and result.year == chapter.year
  claim if @takes.get(Int(chapter) - 1) is some(made) {
    every seat: Seat {
      result.singers[seat].goodwill
        == made.group.singers[seat].goodwill + made.consequences.hearts(seat)
    }
  }

  if chapter == :stairwell { return Group { ..@founders.their_way(), year: chapter.year } }
  last = @takes[Int(chapter) - 1]
  Group { ..last.consequences.befall(last.group), year: chapter.year }
}

// The group after the first `count` decisions.
pub fn Career.group_after(self, count: Int) -> Group {
  if count == 0 { @founders } else { @takes[count - 1].group }
}

// The group at the latest performance, which is the only one whose sound check can be changed.
// Before the first, it's the founders.
pub fn Career.latest(self) -> read Group {
  // Other claims lean on this function, so this one pins it down.
  claim identical(result, @group_after(@takes.size))

  if @takes.is_empty() { @founders } else { @takes[@takes.size - 1].group }
}

// Returns false if there's no such choice.
pub fn Career.decide(edit self, index: Int) -> Bool {
  claim if not result { identical(self, old self) }
  claim if result {
    @takes.size == old @takes.size + 1 and (old @takes).is_prefix_of(@takes)
  }

  // The performance is for the voices of that year, and the top line is where the player put it.
  claim if result and @takes.last() is some(made) {
    made.chapter == Chapter.all[old @takes.size]
      and made.group.year == made.chapter.year
      and is_lead_as_decided(made.choice.effects, (old self).latest(), made.group)
  }

  // It begins with no sound check.
  claim if result and @takes.last() is some(made) { made.group.sound_check.is_empty() }

  // The right singers walk out, and the hint warned of them, and of any soloist who lost the
  // bridge.
  claim if result and @takes.last() is some(made) { are_walk_outs(made.walked_out, made.group) }
  claim if result and @takes.last() is some(made) {
    before = (old self).group_before(made.chapter)
    made.choice == made.chapter.scene_for(@song, before).choices[index]
      and foretells(
        made.choice,
        made.chapter.script_for(@song, before).choices[index],
        made.walked_out,
        ousted_soloist(before, made.group),
        before,
      )
  }

  chapter = @next_chapter() else return false
  var group = @group_before(chapter)
  scene = chapter.scene_for(@song, group)
  choice = scene.choices.get(index) else return false
  walked_out = carry_out(edit group, choice.effects, chapter.occasion)
  @takes.push(Take { chapter, question: scene.question, choice, walked_out, group })
  true
}

pub fn Career.favors_left(self) -> Int { most_favors - favors_spent(@takes) }

// Why a singer won't take a backing part in the latest performance.
pub fn Career.refusal(self, seat: Seat, part: Part) -> Refusal? {
  group = @latest()
  if obstacle(group, seat, part) is some(reason) { return reason }
  if @can_afford(group.sound_check.naming(part, seat)) { none } else { :no_favor_left }
}

// What a new sound check may spend. The one that it would replace gives its favors back first.
pub fn Career.favors_to_spend(self) -> Int {
  claim if @takes.size > 0 { result == 3 - favors_spent(@takes[..@takes.size - 1]) }
  claim result >= 0

  @favors_left() + favors_in(@latest())
}

fn Career.can_afford(self, sound_check: SoundCheck) -> Bool {
  favors_in(@latest().with_sound_check(sound_check)) <= @favors_to_spend()
}

// Replaces the latest performance's sound check. Returns false if this one isn't allowed.
pub fn Career.check_sound(edit self, sound_check: SoundCheck) -> Bool {
  spec earlier = old @takes[..max(old @takes.size - 1, 0)]
  spec asked = Group { ..(old self).latest(), sound_check }
  claim result
    == (old @takes.size > 0
      and is_allowed(@song, asked)
      and favors_spent(earlier) + favors_in(asked) <= 3)
  claim if not result { identical(self, old self) }

  // Earlier years can't be edited.
  claim @takes.size == old @takes.size and earlier.is_prefix_of(@takes)
  claim if result { @latest() == asked }

  // The concert has no consequences.
  claim if result and @takes.size == Chapter.all.size { @takes[10].consequences == Consequences {} }

  group = @latest().with_sound_check(sound_check)
  if @takes.is_empty() or not is_allowed(@song, group) or not @can_afford(sound_check) {
    return false
  }

  last = @takes.size - 1
  has_gained = by_seat(seat => hearts_gained(@takes[..last], seat) > 0)
  consequences = if @next_chapter() is none {
    Consequences {}
  } else {
    consequences_of(@song, group, has_gained)
  }

  (@takes[last].group, @takes[last].consequences) = (group, consequences)
  true
}
