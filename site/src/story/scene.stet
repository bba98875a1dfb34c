// A backstage scene, and ways to pick who's in it. Each scene is written for the group as it finds
// it.
import ../arranging/arrangement { sound_alike }
import ../arranging/casting { cast, leader }
import ../arranging/front { ousted_soloist }
import ../music/song { Song }
import ../notes/wording { listed }
import ../people/group { Feeling, Group, Seat }
import ./effect { Effect, try_out }

pub data Speech { seat: Seat, words: Text, is_unseen: Bool = false }

// `hint` and `warning` are read before choosing, and `outcome` afterward.
pub data Choice {
  label: Text,
  hint: Text,
  warning: Text? = none,
  outcome: Text,
  parting: Parting? = none,
  effects: List<Effect>,
}

// What to say instead if the choice makes `seat` walk out, where its usual words have them staying.
pub data Parting { seat: Seat, hint: Text? = none, outcome: Text? = none }

// Whether `offered` is the choice that was `written`, with a warning of just these walk-outs, and a
// hint that ends by naming any `ousted` soloist.
pub spec fn foretells(
  offered: Choice,
  written: Choice,
  gone: [Seat],
  ousted: Seat?,
  group: Group,
) -> Bool {
  words = if written.parting is some(parting) and gone.has(parting.seat) {
    parting.hint else written.hint
  } else {
    written.hint
  }

  has_hint = match ousted {
    some(seat) => offered.hint == "{words} {group.name_of(seat)} loses the bridge."
    none => offered.hint == words
  }

  offered.label == written.label
    and offered.effects == written.effects
    and has_hint
    and match gone {
      [] => offered == Choice { ..written, hint: offered.hint }
      [a] => offered.warning == "{group.name_of(a)} will walk out."
      [a, b] => offered.warning == "{group.name_of(a)} and {group.name_of(b)} will walk out."
      else => false
    }
}

// The choice as the player reads it, with its words fitted to what it would really do: who would
// walk out, and who would lose the bridge.
pub fn Choice.as_offered(self, group: Group, occasion: Str) -> Choice {
  spec tried = try_out(group, @effects, occasion)
  claim foretells(result, self, tried.walked_out, ousted_soloist(group, tried.after), group)

  trial = try_out(group, @effects, occasion)
  (words, outcome) = if @parting is some(parting) and trial.walked_out.has(parting.seat) {
    (parting.hint else @hint, parting.outcome else @outcome)
  } else {
    (@hint, @outcome)
  }

  hint = match ousted_soloist(group, trial.after) {
    some(seat) => "{words} {group.name_of(seat)} loses the bridge."
    none => words
  }

  leavers = trial.walked_out.map(seat => group.name_of(seat))
  warning = if leavers.is_empty() { @warning } else { "{listed(leavers)} will walk out." }
  Choice { ..self, hint, warning, outcome }
}

// If the singers are already as this choice would leave them, nobody would hear it. It then has one
// more effect, which `sequel` tells of. Adding that every time would change kept careers.
pub fn Choice.made_heard(
  self,
  song: Song,
  group: Group,
  occasion: Str,
  effect: Effect,
  sequel: Str,
) -> Choice {
  if not sound_alike(song, group, try_out(group, @effects, occasion).after) { return self }
  Choice { ..self, outcome: "{@outcome} {sequel}", effects: @effects + [effect] }
}

// Those who speak are the ones who are drawn, from left to right.
pub data Scene { narration: Text, speeches: List<Speech>, question: Text, choices: List<Choice> }

pub fn says(seat: Seat, words: Str) -> Speech { Speech { seat, words } }

// Whoever's out front. If the top line is empty, someone still has to speak for the group.
pub fn star_of(group: Group) -> Seat { leader(group) else group.present()[0] }

pub fn backers_of(group: Group) -> List<Seat> {
  group.present().filter(seat => seat != star_of(group))
}

// Finds a backer for a role in a scene. Having a part matters most, since only then can a change in
// them be heard. If there's nobody `besides` those already chosen, one of them has to do.
pub fn backer_who(group: Group, suits: fn(Seat) -> Bool, besides: [Seat] = []) -> Seat {
  casting = cast(group, leader(group), none)
  backers_of(group)
      .min_by(seat => (besides.has(seat), casting.parts[seat] is none, not suits(seat)))
    else panic("a scene needs two singers")
}

pub fn feeling_for_star(group: Group, seat: Seat) -> Feeling { group.feeling(seat, star_of(group)) }

pub fn hungriest(group: Group) -> Seat {
  backer_who(group, seat => group.singers[seat].is_ambitious())
}

pub fn sorest(group: Group) -> Seat {
  least = backers_of(group).map(seat => group.singers[seat].goodwill).min()
  backer_who(group, seat => least == group.singers[seat].goodwill)
}
