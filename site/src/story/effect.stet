// What a decision can do to the group.
import ../music/style { Style }
import ../people/group { Credit, Feeling, Group, Seat, seats }
import ../people/singer { Singer, most_goodwill, most_strain }

pub type Effect =
  | give_lead(Seat)
  | give_bridge(Seat)
  | give_credit(Credit)
  | restyle(Style)
  | please(Seat)
  | delight(Seat)
  | annoy(Seat)
  | slight(Seat, what: Text)
  | apologize(Seat)
  | bond(Seat, Seat, Feeling)
  | spur(Seat)
  | settle(Seat)
  | strain(Seat, semitones: Int)
  | leave(Seat, why: Text)
  | rejoin(Seat)
  | call_everyone

spec fn headcount(group: Group) -> Int { seats.count(seat => group.singers[seat].absence is none) }

// Whether just the right singers have walked out, to leave this group. They had no hearts, they're
// gone, and they left a trio or more. Anyone else with no hearts stayed only to keep up a trio.
pub spec fn are_walk_outs(gone: [Seat], group: Group) -> Bool {
  gone.size <= 2 and (gone.is_empty() or headcount(group) >= 3) and every seat: Seat {
    if gone.has(seat) {
      group.singers[seat].goodwill == 0 and not group.is_present(seat)
    } else if group.singers[seat].goodwill == 0 and group.is_present(seat) {
      headcount(group) <= 3
    }
  }
}

spec fn may_lose(effect: Effect, seat: Seat) -> Bool {
  effect == :call_everyone or (effect is :leave(leaver, _) and leaver == seat)
}

// Whether the top line has gone to someone whom these effects give it to, or else stayed put.
pub spec fn is_lead_as_decided(effects: [Effect], before: Group, after: Group) -> Bool {
  if any seat: Seat { effects.has(:give_lead(seat)) } {
    effects.has(:give_lead(after.lead))
  } else {
    after.lead == before.lead
  }
}

// Does all that a decision does, and returns who walked out over it.
pub fn carry_out(edit group: Group, effects: [Effect], occasion: Str) -> List<Seat> {
  claim are_walk_outs(result, group)
  claim group.year == old group.year and is_lead_as_decided(effects, old group, group)
  claim group.sound_check == old group.sound_check

  // Nobody else is lost, unless the decision sends them off or is the call to the reunion.
  claim every seat: Seat {
    if old group.is_present(seat) and not group.is_present(seat) and not result.has(seat) {
      any effect in effects { may_lose(effect, seat) }
    }
  }

  // Nobody is said to walk out who had already gone.
  claim every seat in result {
    (old group).is_present(seat) or effects.has(:rejoin(seat)) or effects.has(:call_everyone)
  }

  for effect in effects {
    invariant every seat: Seat {
      if group.is_present(seat) {
        (old group).is_present(seat) or effects.has(:rejoin(seat)) or effects.has(:call_everyone)
      }
    }

    apply(edit group, effect, occasion)
  }

  walk_outs(edit group, occasion)
}

// The group as a decision would leave it, and who would walk out over it.
pub data Trial { after: Group, walked_out: List<Seat> }

// Tries a decision on a copy of the group.
pub fn try_out(group: Group, effects: [Effect], occasion: Str) -> Trial {
  claim result.walked_out.size <= 2

  var after = copy group
  walked_out = carry_out(edit after, effects, occasion)
  Trial { after, walked_out }
}

// `occasion` is how the singers will remember this moment, such as "the night bus in 1967".
fn apply(edit group: Group, effect: Effect, occasion: Str) {
  claim group.year == old group.year and group.sound_check == old group.sound_check
  claim group.lead == if effect is :give_lead(seat) { seat } else { old group.lead }
  claim every seat: Seat {
    if group.is_present(seat) != (old group).is_present(seat) {
      if group.is_present(seat) {
        effect == :call_everyone or effect == :rejoin(seat)
      } else {
        may_lose(effect, seat)
      }
    }
  }

  match effect {
    :give_lead(seat) => {
      group.lead = seat
      if group.soloist == seat { group.soloist = none }
    }
    :give_bridge(seat) => group.soloist = seat
    :give_credit(credit) => group.credit = credit
    :restyle(style) => group.style = style
    :please(seat) => warm(edit group.singers[seat], 1)
    :delight(seat) => warm(edit group.singers[seat], 2)
    :annoy(seat) => warm(edit group.singers[seat], -1)
    :slight(seat, what) => {
      warm(edit group.singers[seat], -2)
      group.singers[seat].slights.push(what)
    }
    :apologize(seat) => apologize(edit group, seat, occasion)
    :bond(a, b, feeling) => group.set_bond(a, b, feeling, occasion)
    :spur(seat) => if not group.singers[seat].is_ambitious() {
      group.singers[seat].ambition = occasion
    }
    :settle(seat) => group.singers[seat].ambition = none
    :strain(seat, semitones) => {
      group.singers[seat].strain = (group.singers[seat].strain + semitones).clamp(0, most_strain)
    }
    :leave(seat, why) => group.singers[seat].absence = why
    :rejoin(seat) => group.singers[seat].absence = none
    :call_everyone => call_everyone(edit group)
  }
}

fn warm(edit singer: Singer, change: Int) {
  singer.goodwill = (singer.goodwill + change).clamp(0, most_goodwill)
}

// An apology wipes the slate, and ends the singer's feuds.
fn apologize(edit group: Group, seat: Seat, occasion: Str) {
  warm(edit group.singers[seat], 2)
  group.singers[seat].slights = []
  for other in seats {
    if group.feeling(seat, other) == :rivals { group.set_bond(seat, other, :civil, occasion) }
  }
}

// How a singer takes the call about a reunion. It doesn't matter when they left, only how.
pub type Reply = yes | not_yet | no_answer

pub table reply_to_call(goodwill: Int) -> Reply {
  0      => :no_answer
  1 or 2 => :not_yet
  else   => :yes
}

fn call_everyone(edit group: Group) {
  claim every seat: Seat {
    group.is_present(seat) == (old group.singers[seat].goodwill >= 3)
  }

  for edit singer in group.singers {
    singer.absence = match reply_to_call(singer.goodwill) {
      :yes => none
      :not_yet => "said no to the reunion"
      :no_answer => "let the phone ring"
    }
  }
}

// Anyone who has run out of goodwill leaves, though nobody walks out on a trio. Returns who went.
fn walk_outs(edit group: Group, occasion: Str) -> List<Seat> {
  claim are_walk_outs(result, group)
  claim every seat in result { (old group).is_present(seat) }
  claim every seat: Seat {
    if result.has(seat) {
      group.singers[seat]
        == Singer { ..old group.singers[seat], absence: group.singers[seat].absence }
    } else {
      group.singers[seat] == old group.singers[seat]
    }
  }

  var gone = List<Seat>()
  for at, seat in seats {
    // Each one who goes is counted once.
    invariant headcount(group) + gone.size == headcount(old group)
    invariant gone.is_empty() or headcount(group) >= 3
    invariant every left in gone {
      group.singers[left].goodwill == 0 and not group.is_present(left)
    }

    invariant every asked in 0..at {
      if group.singers[asked].goodwill == 0 and group.is_present(asked) { headcount(group) <= 3 }
    }

    prove seat == at and group.present().size == headcount(group)
    if group.is_present(seat) and group.singers[seat].goodwill == 0 and group.present().size > 3 {
      group.singers[seat].absence = "walked out after {occasion}"
      gone.push(seat)
    }
  }

  gone
}
