// A career that came in a link. It lives in the address, so it never replaces the player's own.
import router

import ../story/saved { Saved, from_code }

pub var career = career_in_address()

pub live is_open = @career is not none

// Whether the address has a link's code, even one that can't be read.
pub fn is_in_address() -> Bool { router.query("career") is not none }

fn career_in_address() -> Saved? { from_code(router.query("career") else "") }

pub fn read_again() { @career = career_in_address() }

// Returns false, and changes nothing, if the career is no longer the one that was `seen`.
pub fn keep(next: Saved, seen: Saved) -> Bool {
  if @career != seen { return false }
  @career = next
  router.replace("?career={next.code()}")
  true
}

// The address is all that's kept of a linked career, so this leaves it for Back to return to.
pub fn leave() {
  router.push("?")
  @career = none
}

pub fn drop_unreadable() {
  if is_in_address() { router.replace("?") }
}
