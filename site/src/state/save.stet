// The player's own career, which is saved in the browser. Other tabs may be saving it too.
import crc { crc32 }
import storage

import ../story/saved { Saved }
import ./link
import ./screen

const save_key = "career"
const seed_count = 1_000_000

var first_career = career_without_save()

live slot = storage.slot(
  save_key,
  @first_career,
  on.outside_change: if not link.is_open { screen.show_latest() },
)

pub live career = @slot.value

// Returns false, and saves nothing, if another tab has moved the career on from `seen`.
pub fn keep(next: Saved, seen: Saved) -> Bool {
  @slot.change(newest => {
    if newest != seen { return false }
    newest = next
    true
  })
}

// The player's own group is kept from when it's first shown, but never in place of a save.
task keep_first_group {
  run while not link.is_open

  if @slot.found is not none { return }

  // Another tab may have saved, unnoticed, while this one was showing a link.
  @slot.read_again()
  if @slot.is_unreadable {
    @first_career = career_without_save()
  } else if @slot.found is none {
    @slot.change(_ => {})
  }
}

// What's played while there's no save that can be read. An unreadable one has to be left alone, so
// the group is then made from its text, to be the same at every visit.
fn career_without_save() -> Saved {
  text = Storage.get(:local, save_key) else return new_career()
  Saved { seed: Int(crc32(0, text)) % seed_count }
}

pub fn new_career() -> Saved { Saved { seed: Random.below(seed_count) } }
