// Asks again for an earlier performance's sound check, as far as the group can still give it.
import ../arranging/casting { can_sing, is_willing, leader }
import ../arranging/front { choose_tonic, is_open_key, open_namesake, their_tonic }
import ../arranging/requests {
  KeyRefusal, Refusal, does_favor, favors_in, is_allowed, key_obstacle, key_to_ask, obstacle,
}
import ../music/part { Part, backing_parts }
import ../music/song { Song }
import ../people/group { Group, Seat }
import ../people/sound_check { SoundCheck }
import ./career { Career, Take }

// The most recent performance that had a sound check, apart from the latest.
pub fn last_time(career: Career) -> Take? {
  spec checked = career.takes[..max(career.takes.size - 1, 0)].filter(
    made => made.group.sound_check != SoundCheck {}
  )
  claim result == checked.last()
  claim if result is some(made) { names_each_once(made.group.sound_check) }

  earlier = career.takes[..max(career.takes.size - 1, 0)]
  earlier.last_where(made => not made.group.sound_check.is_empty())
}

spec fn names_each_once(sound_check: SoundCheck) -> Bool {
  every part: Part {
    if sound_check.singer_of(part) is some(seat) { sound_check.part_of(seat) == part }
  }
}

// As much of `wanted` as the latest performance can have, in place of its own sound check.
pub fn repeated(career: Career, wanted: SoundCheck) -> SoundCheck {
  group = career.latest().their_way()
  as_far_as_allowed(career.song, group, wanted, career.favors_to_spend())
}

// Whatever can't be had is left to the singers, and so is a key that they'd choose anyway.
fn as_far_as_allowed(song: Song, group: Group, wanted: SoundCheck, favors: Int) -> SoundCheck {
  proved require favors >= 0
  spec asked = group.with_sound_check(result)

  // Whatever has happened since, the player could have set this up by hand.
  claim is_allowed(song, asked) and favors_in(asked) <= favors

  spec is_new_key = wanted.tonic is some(tonic)
    and is_open_key(song, group, tonic)
    and tonic != their_tonic(song, group)
  claim result.tonic == if is_new_key { wanted.tonic } else { none }

  // Nobody else is asked, and nobody is left out unless they'd be refused.
  claim if names_each_once(wanted) {
    every part: Part { is_repeated_or_refused(asked, wanted, favors, part) }
  }

  var granted = SoundCheck {}
  if key_to_ask(song, group, wanted.tonic) is some(tonic) and is_open_key(song, group, tonic) {
    granted.tonic = tonic
  }

  for done, part in backing_parts {
    invariant favors_in(group.with_sound_check(granted)) <= favors
    invariant every other: Part {
      if granted.singer_of(other) is some(seat) {
        Int(other) <= done
          and wanted.singer_of(other) == seat
          and granted.part_of(seat) == other
          and can_sing(group, seat, other)
          and leader(group) != seat
      }
    }

    invariant if names_each_once(wanted) {
      every other: Part {
        if Int(other) <= done {
          is_repeated_or_refused(group.with_sound_check(granted), wanted, favors, other)
        }
      }
    }

    seat = wanted.singer_of(part) else continue
    next = granted.naming(part, seat)
    proof a_request_costs_its_own_favor(group, granted, next, part, seat)
    if obstacle(group, seat, part) is none and favors_in(group.with_sound_check(next)) <= favors {
      granted = next
    }
  }

  granted
}

spec fn is_repeated_or_refused(asked: Group, wanted: SoundCheck, favors: Int, part: Part) -> Bool {
  granted = asked.sound_check.singer_of(part)
  granted == wanted.singer_of(part)
    or (granted is none
      and wanted.singer_of(part) is some(seat)
      and (not can_sing(asked, seat, part)
        or leader(asked) == seat
        or (not is_willing(asked, seat, part) and favors_in(asked) == favors)))
}

// `after` has one request more than `before`.
proof fn a_request_costs_its_own_favor(
  group: Group,
  before: SoundCheck,
  after: SoundCheck,
  part: Part,
  seat: Seat,
) {
  spec is_added = before.singer_of(part) is none
    and before.part_of(seat) is none
    and can_sing(group, seat, part)
    and every other: Part {
      after.singer_of(other) == if other == part { seat } else { before.singer_of(other) }
    }

  spec without = group.with_sound_check(before)
  spec named = group.with_sound_check(after)
  claim if is_added {
    favors_in(named) == favors_in(without) + (if is_willing(group, seat, part) { 0 } else { 1 })
  }

  prove if is_added {
    every other: Seat {
      after.part_of(other) == if other == seat { part } else { before.part_of(other) }
    }
  }

  prove if is_added {
    every other: Seat {
      does_favor(named, other)
        == if other == seat {
          not is_willing(group, seat, part)
        } else {
          does_favor(without, other)
        }
    }
  }
}

// Something that was asked for last time, and can't be had now. `namesake` is the key of that name
// that can, in another octave.
pub type Omission =
  | key(tonic: Int, reason: KeyRefusal, namesake: Int?)
  | singer(seat: Seat, part: Part, reason: Refusal)

// What `repeated` leaves out, from the key down to the bass.
pub fn omissions(career: Career, wanted: SoundCheck) -> List<Omission> {
  // Nothing is dropped in silence, and nothing that's repeated is said to be missing.
  spec given = repeated(career, wanted)
  claim every part: Part {
    (given.singer_of(part) is none and wanted.singer_of(part) is not none)
      == any omission in result { omission is :singer(_, missing, _) and missing == part }
  }

  spec heard = choose_tonic(career.song, career.latest().with_sound_check(given))
  claim (wanted.tonic is some(tonic) and tonic != heard)
    == any omission in result { omission is :key(_, _, _) }

  // A key's name is never refused without telling of the octave in which it can be had.
  claim every omission in result {
    if omission is :key(tonic, reason, namesake) {
      wanted.tonic == tonic
        and namesake == open_namesake(career.song, career.latest(), tonic)
        and if namesake is some(other) {
          if other > tonic {
            reason is :too_low(_)
          } else {
            other < tonic and reason is :too_high(_)
          }
        }
    }
  }

  (song, group) = (career.song, career.latest())
  var left_out = List<Omission>()
  if key_to_ask(song, group, wanted.tonic) is some(tonic)
      and key_obstacle(song, group, tonic) is some(reason) {
    left_out.push(:key(tonic, reason, open_namesake(song, group, tonic)))
  }

  granted = repeated(career, wanted)
  for part in backing_parts {
    if wanted.singer_of(part) is some(seat) and granted.singer_of(part) is none {
      left_out.push(:singer(seat, part, obstacle(group, seat, part) else :no_favor_left))
    }
  }

  left_out
}

// The latest performance as it would be with a sound check that `repeated` has given.
pub fn foreseen(career: Career, granted: SoundCheck) -> Take {
  var after = copy career
  if not after.check_sound(granted) { panic("only what's allowed is repeated") }
  after.takes[after.takes.size - 1]
}

// A press is always accepted, and a second would ask for just the same.
pub proof fn one_press_is_enough(career: Career, wanted: SoundCheck) {
  require career.takes.size > 0

  spec after = pressed_once(career, wanted)
  claim after is some(next)
    and last_time(next) == last_time(career)
    and repeated(next, wanted) == repeated(career, wanted)
}

spec fn pressed_once(career: Career, wanted: SoundCheck) -> Career? {
  var after = career
  if after.check_sound(repeated(career, wanted)) { after } else { none }
}
