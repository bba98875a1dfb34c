// Asks again for an earlier performance's sound check, as far as the group can still give it.
import ../arranging/front { is_open_key, their_tonic }
import ../arranging/requests { KeyRefusal, Refusal, key_obstacle, obstacle }
import ../music/part { Part, backing_parts }
import ../people/group { Seat }
import ../people/sound_check { SoundCheck }
import ./career { Career, Take }

// The most recent performance that had a sound check, apart from the latest.
pub fn last_time(career: Career) -> Take? {
  earlier = career.takes[..max(career.takes.size - 1, 0)]
  earlier.last_where(made => not made.group.sound_check.is_empty())
}

// As much of `wanted` as the latest performance can have, in place of its own sound check. The rest
// is left to the singers, and so is a key that they'd choose anyway.
pub fn repeated(career: Career, wanted: SoundCheck) -> SoundCheck {
  (song, group) = (career.song, career.group_after(career.takes.size))
  var granted = SoundCheck {}
  if wanted.tonic is some(tonic)
      and tonic != their_tonic(song, group)
      and is_open_key(song, group, tonic) {
    granted.tonic = tonic
  }

  for part in backing_parts {
    seat = wanted.singer_of(part) else continue
    next = granted.naming(part, seat)
    if obstacle(group, seat, part) is none and career.can_afford(next) { granted = next }
  }

  granted
}

// Something that was asked for last time, and can't be had now.
pub type Omission =
  | key(tonic: Int, reason: KeyRefusal)
  | singer(seat: Seat, part: Part, reason: Refusal)

// What `repeated` leaves out, from the key down to the bass.
pub fn omissions(career: Career, wanted: SoundCheck) -> List<Omission> {
  (song, group) = (career.song, career.group_after(career.takes.size))
  var left_out = List<Omission>()
  if wanted.tonic is some(tonic)
      and tonic != their_tonic(song, group)
      and key_obstacle(song, group, tonic) is some(reason) {
    left_out.push(:key(tonic, reason))
  }

  granted = repeated(career, wanted)
  for part in backing_parts {
    if wanted.singer_of(part) is some(seat) and granted.singer_of(part) is none {
      left_out.push(:singer(seat, part, obstacle(group, seat, part) else :no_favor_left))
    }
  }

  left_out
}

// The latest performance as it would be with a sound check that `repeated` has given.
pub fn foreseen(career: Career, granted: SoundCheck) -> Take {
  var after = copy career
  if not after.check_sound(granted) { panic("only what's allowed is repeated") }
  after.takes[after.takes.size - 1]
}
