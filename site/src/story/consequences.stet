// What a sound check does to hearts and voices, by the time that the next scene opens.
import ../arranging/arrangement { Arrangement, arrange, due_at_front }
import ../arranging/casting { cast, leader }
import ../arranging/front { choose_tonic, front_of, is_open_key, next_key, their_tonic }
import ../music/song { Song }
import ../people/group { Group, Seat, by_seat, seats }
import ../people/singer { Singer, most_goodwill, most_strain }

// Why a singer gains or loses a heart.
pub table Reaction | hearts: Int {
  given_a_voice    | 1
  silenced         | -1
  shown_off        | 1
}

// These are just what will really happen, so they can be announced as they are.
pub data Consequences { reactions: [Reaction?; 5] = [none; 5], overworked: Seat? = none }

pub fn Consequences.hearts(self, seat: Seat) -> Int { @reactions[seat]?.hearts else 0 }

spec fn is_silent(arrangement: Arrangement, seat: Seat) -> Bool {
  every sung in arrangement.lines { sung.phrases[seat].notes.is_empty() }
}

// Who's silent throughout. The casting tells that, and is far quicker to work out than the notes.
fn silences(song: Song, group: Group) -> [Bool; 5] {
  claim if arrange(song, group) returns arrangement {
    every seat: Seat { result[seat] == is_silent(arrangement, seat) }
  }

  tonic = choose_tonic(song, group)
  castings = song.lines.map(line => cast(group, front_of(line, group, tonic)?.seat, line.answer))
  prove every line in song.lines {
    front_of(line, group, tonic)?.seat == due_at_front(line, group)
  }

  prove if arrange(song, group) returns arrangement {
    every i, sung in arrangement.lines {
      castings[i] == sung.casting and every seat: Seat {
        sung.phrases[seat].notes.is_empty() == (castings[i].parts[seat] is none)
      }
    }
  }

  by_seat(seat => castings.all(casting => casting.parts[seat] is none))
}

// The lead, if the player has raised the key as far as it goes.
fn pushed_lead(song: Song, group: Group) -> Seat? {
  spec is_at_top = group.sound_check.tonic is some(asked)
    and asked > their_tonic(song, group)
    and every higher: Int {
      if higher > asked { not is_open_key(song, group, higher) }
    }

  claim result == if is_at_top { leader(group) } else { none }

  tonic = try group.sound_check.tonic
  is_raised = tonic > their_tonic(song, group)
  if is_raised and next_key(song, group, tonic, :higher) is none { leader(group) } else { none }
}

// `has_gained` says who has had a heart from an earlier sound check.
pub fn consequences_of(song: Song, group: Group, has_gained: [Bool; 5]) -> Consequences {
  claim result.overworked
    == if pushed_lead(song, group) is some(lead) and group.singers[lead].strain < 4 {
      lead
    } else {
      none
    }

  claim if arrange(song, group.their_way()) returns theirs and arrange(song, group) returns yours {
    every seat: Seat {
      singer = group.singers[seat]
      was_quiet = is_silent(theirs, seat)
      is_quiet = is_silent(yours, seat)
      is_pleased = (was_quiet and not is_quiet)
        or (pushed_lead(song, group) == seat and singer.ambition is not none)
      result.hearts(seat)
        == if is_quiet and not was_quiet {
          if singer.goodwill >= 2 { -1 } else { 0 }
        } else {
          if is_pleased and singer.goodwill < 6 and not has_gained[seat] { 1 } else { 0 }
        }
    }
  }

  claim result.fits(group)

  (was_silent, is_now_silent) = (silences(song, group.their_way()), silences(song, group))
  pushed = pushed_lead(song, group)
  Consequences {
    reactions: by_seat(seat => {
      singer = group.singers[seat]
      can_gain = singer.goodwill < most_goodwill and not has_gained[seat]
      match (was_silent[seat], is_now_silent[seat]) {
        (false, true) => if singer.goodwill > 1 { Reaction.silenced } else { none }
        (true, false) if can_gain => Reaction.given_a_voice
        _ if can_gain and pushed == seat and singer.is_ambitious() => Reaction.shown_off
        else => none
      }
    }),
    overworked: if pushed is some(lead) and group.singers[lead].strain < most_strain {
      lead
    } else {
      none
    },
  }
}

// Whether these can all happen within the limits on hearts and overwork, and take nobody's last
// heart.
pub spec fn Consequences.fits(self, group: Group) -> Bool {
  every seat: Seat {
    (@hearts(seat) == 0 or 1 <= group.singers[seat].goodwill + @hearts(seat) <= 6)
      and (@overworked != seat or group.singers[seat].strain < 4)
  }
}

// The group once its sound check is over, and has had its consequences.
pub fn Consequences.befall(self, group: Group) -> Group {
  proved require @fits(group)
  claim result == Group { ..group.their_way(), singers: result.singers }
  claim every seat: Seat {
    singer = group.singers[seat]
    result.singers[seat] == Singer {
      ..singer,
      goodwill: singer.goodwill + @hearts(seat),
      strain: singer.strain + (if @overworked == seat { 1 } else { 0 }),
    }
  }

  Group {
    ..group.their_way(),
    singers: by_seat(seat => {
      var singer = copy group.singers[seat]
      singer.goodwill += @hearts(seat)
      if @overworked == seat { singer.strain += 1 }
      singer
    }),
  }
}
