// What the player does to a career, and what's then shown and played.
import ../people/sound_check { SoundCheck }
import ../story/saved { Saved }
import ./comparing
import ./game
import ./playback
import ./player
import ./save
import ./screen

pub fn decide(index: Int) {
  var next = copy game.played
  next.choices.push(index)
  if change(next, game.current) { playback.hear_take(next.choices.size) }
}

// A comparison is of other things inside the sound check than outside it, so going in or out ends
// one.
pub fn begin_sound_check() {
  comparing.stop()
  screen.show_sound_check()
}

pub fn end_sound_check() {
  comparing.stop()
  screen.hide_sound_check()
}

// Replaces the latest performance's sound check. A song that's playing goes on, the new way.
pub fn check_sound(asked: SoundCheck) {
  if asked == screen.group.sound_check { return }
  is_changed = change(game.played.with_sound_check(asked), game.current)
  if is_changed and player.is_playing { playback.resume() }
}

// Takes back all but the first `count` decisions. `seen` is the career that the player was asked
// about, here and below.
pub fn reconsider(seen: Saved, count: Int) {
  if change(seen.up_to(count), seen) { screen.go_backstage() }
}

pub fn start_over(seen: Saved) {
  if change(save.new_career(), seen) { screen.show_latest() }
}

// Every change to a career comes through here. If another tab has moved it on from `seen`, this
// changes nothing, shows where it has got to, and returns false.
fn change(next: Saved, seen: Saved) -> Bool {
  is_kept = game.keep(next, seen)
  if not is_kept { screen.show_latest() }
  is_kept
}
