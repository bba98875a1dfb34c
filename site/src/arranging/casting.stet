// Decides who sings which part in one line of the song, and who covers for whom.
import ../music/part { Part, register }
import ../music/pitch { Range }
import ../people/group { Group, Seat, seats }

// A singer can manage a part if they share this many semitones with its register.
const least_reach = 9

// The notes of a part that a singer has this year.
pub fn reach(group: Group, seat: Seat, part: Part) -> Range? {
  group.range(seat).shared_with(register(part))
}

fn reach_width(group: Group, seat: Seat, part: Part) -> Int {
  reach(group, seat, part)?.width() else 0
}

pub fn can_sing(group: Group, seat: Seat, part: Part) -> Bool {
  group.is_present(seat) and reach_width(group, seat, part) >= least_reach
}

// Nobody helps a rival out, and someone who's sulking helps nobody. But the ambitious will take the
// top line from anyone.
pub fn is_willing(group: Group, seat: Seat, part: Part) -> Bool {
  singer = group.singers[seat]
  if seat == group.owner(part) or (part == :lead and singer.is_ambitious()) { return true }
  not singer.is_sulking() and group.feeling(seat, group.owner(part)) != :rivals
}

pub fn would_sing(group: Group, seat: Seat, part: Part) -> Bool {
  // The claims below lean on this function, so this one spells it out in the singers' own terms.
  spec singer = group.singers[seat]
  spec shared = min(group.range(seat).high, register(part).high)
    - max(group.range(seat).low, register(part).low)
  spec has_notes = part == :lead or shared >= 9
  spec is_obliging = singer.goodwill >= 2 and group.feeling(seat, group.owner(part)) != :rivals
  spec wants_it = seat == group.owner(part) or (part == :lead and singer.ambition is not none)
  claim result == (singer.absence is none and has_notes and (wants_it or is_obliging))

  can_sing(group, seat, part) and is_willing(group, seat, part)
}

// The backing part that the player has named a singer for. They needn't be willing, since a favor
// sees to that, but no request can bring someone back or stretch their range.
pub fn named_part(group: Group, seat: Seat) -> Part? {
  part = try group.sound_check.part_of(seat)
  if can_sing(group, seat, part) { part } else { none }
}

// A request lapses in a line where its singer has the tune.
fn is_given_out(group: Group, front: Seat?, part: Part) -> Bool {
  group.sound_check.singer_of(part) is some(seat)
    and front != seat
    and named_part(group, seat) == part
}

// A friend of the part's owner comes before anyone else, and then whoever has more of its notes.
fn fitness(group: Group, seat: Seat, part: Part) -> Int {
  friendship = if group.feeling(seat, group.owner(part)) == :friends { 100 } else { 0 }
  friendship + reach_width(group, seat, part)
}

// Whether `chosen` has as good a right to a part as `other`. A friend of its owner comes first, and
// then whoever has more of its notes.
spec fn comes_first(group: Group, part: Part, chosen: Seat, other: Seat) -> Bool {
  opaque

  is_friend = group.feeling(chosen, group.owner(part)) == :friends
  if is_friend != (group.feeling(other, group.owner(part)) == :friends) { return is_friend }
  notes = register(part)
  (ours, theirs) = (group.range(chosen), group.range(other))
  min(ours.high, notes.high) - max(ours.low, notes.low)
    >= min(theirs.high, notes.high) - max(theirs.low, notes.low)
}

// Returns the best of those who are available, able and willing.
fn best_cover(group: Group, part: Part, is_available: pure fn(Seat) -> Bool) -> Seat? {
  claim if result is some(chosen) { is_available(chosen) and would_sing(group, chosen, part) }
  claim every seat: Seat {
    if is_available(seat) and would_sing(group, seat, part) {
      result is some(chosen)
        and fitness(group, chosen, part) >= fitness(group, seat, part)
        and comes_first(group, part, chosen, seat)
    }
  }

  seats
    .filter(seat => is_available(seat) and would_sing(group, seat, part))
    .max_by(seat => fitness(group, seat, part))
}

// Who sings the top line: the player's choice, or a cover if they've gone.
pub fn leader(group: Group) -> Seat? {
  claim if group.is_present(group.lead) { result == group.lead }
  claim if result is some(seat) { group.is_present(seat) and is_willing(group, seat, :lead) }
  claim if result is none {
    every seat: Seat { not would_sing(group, seat, :lead) }
  }

  claim if not group.is_present(group.lead) and result is some(cover) {
    every seat: Seat {
      if would_sing(group, seat, :lead) { comes_first(group, :lead, cover, seat) }
    }
  }

  if group.is_present(group.lead) { group.lead } else { best_cover(group, :lead, _ => true) }
}

// Each seat has one part or none, so nobody can be given two.
pub type Casting { pub readonly parts: [Part?; 5] }
  // And no part is given twice.
  claim every a: Seat {
    every b: Seat { a == b or @parts[a] is none or @parts[a] != @parts[b] }
  }

pub fn Casting.is_vacant(self, part: Part) -> Bool {
  claim result == every seat: Seat { @parts[seat] != part }

  not @parts.has(part)
}

pub fn Casting.is_backing(self, seat: Seat) -> Bool { @parts[seat] is some(part) and part != :lead }

pub fn Casting.singer_of(self, part: Part) -> Seat? {
  claim every seat: Seat { (result == seat) == (@parts[seat] == part) }

  seats.first_where(seat => @parts[seat] == part)
}

// Whether this backing part's owner is free to sing it, and the player has had no say in either.
spec fn owner_is_free(group: Group, front: Seat?, part: Part) -> Bool {
  part != :lead
    and front != group.owner(part)
    and would_sing(group, group.owner(part), part)
    and named_part(group, group.owner(part)) is none
    and not is_given_out(group, front, part)
}

spec fn has_own_part(group: Group, front: Seat?, seat: Seat) -> Bool {
  seat > 0 and owner_is_free(group, front, Part.all[seat])
}

// Whether a singer ends up with the tune, the bass, the line's answer or a part that the player
// named them for.
spec fn is_needed(group: Group, casting: Casting, featured: Part?, seat: Seat) -> Bool {
  casting.parts[seat] is some(part)
    and (part == :lead or part == :bass or part == featured or named_part(group, seat) is not none)
}

// Whether `other` was in the running for the part that went to `cover`. Someone who ends up idle
// always was. For the bass or the answer, so was someone who ends up on another inner harmony,
// unless it's their own and `cover` had none to give up.
spec fn was_asked(
  group: Group,
  casting: Casting,
  front: Seat?,
  featured: Part?,
  cover: Seat,
  other: Seat,
) -> Bool {
  casting.parts[other] is none
    or (is_needed(group, casting, featured, cover)
      and not is_needed(group, casting, featured, other)
      and (has_own_part(group, front, cover) or not has_own_part(group, front, other)))
}

// `front` sings the melody, and `featured` is the part that has this line's answer.
pub fn cast(group: Group, front: Seat?, featured: Part?) -> Casting {
  claim every seat: Seat { (result.parts[seat] == Part.lead) == (front == seat) }

  // The player's choice sings their part unless they have the tune, so they're never borrowed.
  claim every seat: Seat {
    if named_part(group, seat) is some(part) and front != seat { result.parts[seat] == part }
  }

  // A backing part only goes to someone who's there, who has its notes, and who's willing or was
  // named for it.
  claim every seat: Seat {
    if result.parts[seat] is some(part) and part != :lead {
      would_sing(group, seat, part) or named_part(group, seat) == part
    }
  }

  // In the singers' own terms, nobody's made to cover from afar. Unless the player asks, nobody's
  // made to cover for a rival either, or while they sulk.
  claim every seat: Seat {
    if result.parts[seat] is some(part) and part != :lead and seat != group.owner(part) {
      (group.sound_check.singer_of(part) == seat
          or (group.feeling(seat, group.owner(part)) != :rivals
            and group.singers[seat].goodwill >= 2))
        and group.singers[seat].absence is none
        and min(group.range(seat).high, register(part).high)
            - max(group.range(seat).low, register(part).low)
          >= 9
    }
  }

  // No part stays empty while an able and willing singer stands idle.
  claim every part: Part {
    if part != :lead and result.is_vacant(part) {
      every seat: Seat {
        if result.parts[seat] is none { not would_sing(group, seat, part) }
      }
    }
  }

  // Nobody who can still sing their own backing part loses it and is left with nothing, unless
  // the player has given it away.
  claim every part: Part {
    if part != :lead
        and can_sing(group, group.owner(part), part)
        and not is_given_out(group, front, part) {
      result.parts[group.owner(part)] is not none
    }
  }

  // An inner harmony is given up only for the tune, or for a bass or an answer that has lost its
  // owner. The bass and the answer are given up only for the tune.
  claim every own: Part {
    if owner_is_free(group, front, own) and result.parts[group.owner(own)] != own {
      own != :bass
        and own != featured
        and result.parts[group.owner(own)] is some(part)
        and (part == :bass or part == featured)
        and not owner_is_free(group, front, part)
    }
  }

  // The bass and the answer are never empty while someone who'd sing them has a lesser part.
  claim every part: Part {
    if (part == :bass or part == featured) and part != :lead and result.is_vacant(part) {
      every seat: Seat {
        if would_sing(group, seat, part) { is_needed(group, result, featured, seat) }
      }
    }
  }

  // Of those who'd have covered a part, nobody who was asked has a better right than its singer.
  claim every cover: Seat {
    if result.parts[cover] is some(part)
        and part != :lead
        and cover != group.owner(part)
        and named_part(group, cover) is none {
      every other: Seat {
        if would_sing(group, other, part)
            and was_asked(group, result, front, featured, cover, other) {
          comes_first(group, part, cover, other)
        }
      }
    }
  }

  // Nobody is taken off their own part while someone without one could be spared, and would do.
  claim every own: Part {
    if owner_is_free(group, front, own)
        and result.parts[group.owner(own)] is some(part)
        and part != own {
      every other: Seat {
        if would_sing(group, other, part) and not is_needed(group, result, featured, other) {
          has_own_part(group, front, other)
        }
      }
    }
  }

  var casting = Casting {
    parts: [
      if front == 0 { :lead } else { named_part(group, 0) },
      usual_part(group, front, :high),
      usual_part(group, front, :middle),
      usual_part(group, front, :low),
      usual_part(group, front, :bass),
    ],
  }

  spec usual = casting
  prove every seat: Seat {
    usual.parts[seat]
      == if front == seat {
        Part.lead
      } else if has_own_part(group, front, seat) {
        Part.all[seat]
      } else {
        named_part(group, seat)
      }
  }

  // Whoever moves to one of the first two leaves a gap, so the harmonies are filled afterward.
  if featured is some(part) and part != :lead { casting.fill_or_borrow(group, part, featured) }
  casting.fill_or_borrow(group, :bass, featured)

  // By now the bass and the answer are settled. The rest only go to those who are still idle.
  spec settled = casting
  prove every seat: Seat {
    settled.parts[seat] == usual.parts[seat]
      or (is_needed(group, settled, featured, seat) and not is_needed(group, usual, featured, seat))
  }

  prove every cover: Seat {
    if settled.parts[cover] != usual.parts[cover] and settled.parts[cover] is some(part) {
      every other: Seat {
        if would_sing(group, other, part) and not is_needed(group, settled, featured, other) {
          if usual.parts[other] is none {
            usual.parts[cover] is none and comes_first(group, part, cover, other)
          } else if usual.parts[cover] is not none {
            comes_first(group, part, cover, other)
          }
        }
      }
    }
  }

  casting.fill(group, :middle)
  casting.fill(group, :high)
  casting.fill(group, :low)
  prove every cover: Seat {
    if casting.parts[cover] != settled.parts[cover] {
      settled.parts[cover] is none
        and casting.parts[cover] is some(part)
        and not is_needed(group, casting, featured, cover)
        and every other: Seat {
          if casting.parts[other] is none and would_sing(group, other, part) {
            comes_first(group, part, cover, other)
          }
        }
    }
  }

  casting
}

fn usual_part(group: Group, front: Seat?, part: Part) -> Part? {
  owner = group.owner(part)
  if front == owner { return :lead }
  if named_part(group, owner) is some(named) { return named }
  if can_sing(group, owner, part) and not is_given_out(group, front, part) { part } else { none }
}

// The song can do without an inner harmony more easily than without these.
fn is_essential(part: Part, featured: Part?) -> Bool {
  part == :lead or part == :bass or part == featured
}

// Gives a vacant part to someone who's idle.
fn Casting.fill(edit self, group: Group, part: Part) {
  claim every seat: Seat {
    @parts[seat] == old @parts[seat]
      or (old @parts[seat] is none and @parts[seat] == part and would_sing(group, seat, part))
  }

  claim if @is_vacant(part) {
    every seat: Seat {
      if @parts[seat] is none { not would_sing(group, seat, part) }
    }
  }

  claim every cover: Seat {
    if @parts[cover] != old @parts[cover] {
      every other: Seat {
        if old @parts[other] is none and would_sing(group, other, part) {
          comes_first(group, part, cover, other)
        }
      }
    }
  }

  if not @is_vacant(part) { return }
  if best_cover(group, part, seat => @parts[seat] is none) is some(seat) { @parts[seat] = part }
}

// If nobody's idle, takes a singer from a part that isn't essential, unless the player put them
// there.
fn Casting.fill_or_borrow(edit self, group: Group, part: Part, featured: Part?) {
  claim if @is_vacant(part) {
    every seat: Seat {
      if would_sing(group, seat, part) { is_needed(group, self, featured, seat) }
    }
  }

  claim every seat: Seat {
    if @parts[seat] != old @parts[seat] {
      @parts[seat] == part
        and would_sing(group, seat, part)
        and not is_needed(group, old self, featured, seat)
        and every other: Seat { old @parts[other] != part }
    }
  }

  claim every cover: Seat {
    every other: Seat {
      if @parts[cover] != old @parts[cover] and would_sing(group, other, part) {
        if old @parts[other] is none {
          old @parts[cover] is none and comes_first(group, part, cover, other)
        } else if old @parts[cover] is not none
            and not is_needed(group, old self, featured, other) {
          comes_first(group, part, cover, other)
        }
      }
    }
  }

  @fill(group, part)
  if not @is_vacant(part) { return }
  cover = best_cover(
    group,
    part,
    seat => @parts[seat] is some(own)
      and not is_essential(own, featured)
      and named_part(group, seat) is none,
  )
  if cover is some(seat) { @parts[seat] = part }
}
