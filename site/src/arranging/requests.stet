// What the player may ask for in a sound check, and what it costs in favors.
import ../music/part { Part, backing_parts }
import ../music/song { Song, compass }
import ../people/group { Group, Seat, seats }
import ./arrangement { Arrangement, arrange }
import ./casting { can_sing, is_willing, leader, named_part }
import ./front { is_open_key, their_tonic }

pub type Refusal = gone | has_top_line | out_of_reach | no_favor_left

// Why a singer can't be named for a backing part, whatever the player has to spend.
pub fn obstacle(group: Group, seat: Seat, part: Part) -> Refusal? {
  if not group.is_present(seat) { return :gone }
  if leader(group) == seat { return :has_top_line }
  if can_sing(group, seat, part) { none } else { :out_of_reach }
}

// What a sound check has to ask for, to get the key that's wanted. Their own is left to them.
pub fn key_to_ask(song: Song, group: Group, wanted: Int?) -> Int? {
  tonic = try wanted
  if tonic == their_tonic(song, group) { none } else { tonic }
}

pub type KeyRefusal =
  | no_lead
  | too_high(lead: Seat)
  | too_low(lead: Seat)
  | no_bridge(soloist: Seat)

// Why a key can't be asked for.
pub fn key_obstacle(song: Song, group: Group, tonic: Int) -> KeyRefusal? {
  claim (result is none) == is_open_key(song, group, tonic)

  if is_open_key(song, group, tonic) { return none }
  lead = leader(group) else return :no_lead
  if tonic > group.range(lead).high - compass.high { return :too_high(lead) }
  if tonic < group.range(lead).low - compass.low { return :too_low(lead) }
  :no_bridge(group.soloist else panic("the lead has the tune, so it's the soloist who can't"))
}

// Whether a singer has agreed to their part only as a favor.
pub fn does_favor(group: Group, seat: Seat) -> Bool {
  // That's so just if they've been named for another's part, and are sulking or the owner's rival.
  claim result
    == (named_part(group, seat) is some(part)
      and seat != group.owner(part)
      and (group.singers[seat].goodwill <= 1 or group.feeling(seat, group.owner(part)) == :rivals))

  named_part(group, seat) is some(part) and not is_willing(group, seat, part)
}

// What a group's sound check costs.
pub fn favors_in(group: Group) -> Int {
  claim 0 <= result <= 5
  claim if group.sound_check.is_empty() { result == 0 }

  seats.count(seat => does_favor(group, seat))
}

// Whether a singer is heard, in any line, on a backing part that they wouldn't have taken.
spec fn sings_unwillingly(arrangement: Arrangement, group: Group, seat: Seat) -> Bool {
  any sung in arrangement.lines {
    not sung.phrases[seat].notes.is_empty()
      and not (sung.casting.parts[seat] is some(part)
        and (part == :lead or is_willing(group, seat, part)))
  }
}

// Whatever the player asks for, each singer who's heard against their will costs a favor.
pub proof fn no_unwilling_voice_is_free(song: Song, group: Group) {
  claim if arrange(song, group) returns arrangement {
    every seat: Seat {
      if sings_unwillingly(arrangement, group, seat) { does_favor(group, seat) }
    }
  }

  claim if arrange(song, group) returns arrangement {
    seats.count(seat => sings_unwillingly(arrangement, group, seat)) <= favors_in(group)
  }
}

// Whether a group's sound check asks only for what can be given. Its favors are counted elsewhere.
pub fn is_allowed(song: Song, group: Group) -> Bool {
  spec has_key = if group.sound_check.tonic is some(tonic) { is_open_key(song, group, tonic) }
  spec has_singers = every part: Part {
    if group.sound_check.singer_of(part) is some(seat) {
      named_part(group, seat) == part and leader(group) != seat
    }
  }

  claim result == (has_key and has_singers)

  check = group.sound_check
  if check.tonic is some(tonic) and not is_open_key(song, group, tonic) { return false }
  backing_parts.all(part => {
    seat = check.singer_of(part) else return true
    obstacle(group, seat, part) is none and check.part_of(seat) == part
  })
}
