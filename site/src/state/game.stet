// The career that's being played: the one in the link if there is one, or else the player's own.
import ../people/founding { found }
import ../people/group { Group }
import ../story/career { replay }
import ../story/saved { Saved }
import ./link
import ./save

// This is a port so that a test can start with a sorer group than any seed gives.
pub port Founders {
  of(seed: Int) pure -> Group
}

pub data SeededFounders {}

pub SeededFounders is Founders {
  fn of(self, seed: Int) -> Group { found(seed) }
}

pub live current = link.career else save.career
pub live career = replay(@current, Founders.of(@current.seed))

// The current career, without whatever couldn't be replayed.
pub live played = @current.up_to(@career.takes.size).with_sound_check(@career.latest().sound_check)

pub type LinkDamage = unreadable | cut_short

// What's wrong with the link in the address. Any change to the career rewrites that, and ends this.
pub live link_damage: LinkDamage? = if link.is_open {
  if @played != @current { :cut_short } else { none }
} else {
  if link.is_in_address() { :unreadable } else { none }
}

// Puts `next` wherever the career is kept. Returns false if that has moved on from `seen`.
pub fn keep(next: Saved, seen: Saved) -> Bool {
  if link.is_open { return link.keep(next, seen) }
  is_kept = save.keep(next, seen)
  if is_kept { link.drop_unreadable() }
  is_kept
}
