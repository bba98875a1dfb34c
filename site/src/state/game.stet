// The career that's being played, and which part of it is on the screen.
import crc { crc32 }
import router
import storage

import ../arranging/arrangement { arrange }
import ../music/phrase { line_ticks }
import ../music/timing { seconds_at }
import ../people/founding { found }
import ../people/group { Group }
import ../people/sound_check { SoundCheck }
import ../story/career { Take, replay }
import ../story/chapters { Chapter }
import ../story/saved { Saved, from_code }
import ../synth/comparison { Comparison }
import ../synth/score { Score, score_of }
import ./player

// This is a port so that a test can start with a sorer group than any seed gives.
pub port Founders {
  of(seed: Int) pure -> Group
}

pub data SeededFounders {}

pub SeededFounders is Founders {
  fn of(self, seed: Int) -> Group { found(seed) }
}

const save_key = "career"
const seed_count = 1_000_000

var first_career = stand_in_career()

live own =
  storage.slot(save_key, @first_career, on.outside_change: if not @is_borrowed { show_latest() })

// A career that came in a link lives in the address, so that it never replaces the player's own.
var borrowed = career_in_address()

pub live is_borrowed = @borrowed is not none
pub live current = @borrowed else @own.value
pub live career = replay(@current, Founders.of(@current.seed))

// The current career, without whatever couldn't be replayed.
live played = @current.up_to(@career.takes.size).with_sound_check(@career.latest().sound_check)

pub type LinkDamage = unreadable | cut_short

// What's wrong with the link in the address. Any change to the career rewrites that, and ends this.
pub live link_damage: LinkDamage? = if @is_borrowed {
  if @played != @current { :cut_short } else { none }
} else {
  if has_link() { :unreadable } else { none }
}

// A page opens on the latest performance, however far that is.
var wanted_position: Int = Chapter.all.size
var wants_backstage = false
var wants_sound_check = false

// How many decisions lie behind what's shown. None at all gives the group in their stairwell.
pub live position = min(@wanted_position, @career.takes.size)
pub live later_decisions = @career.takes.size - @position
pub live shown_take = @career.takes.get(@position - 1)

// This is the chapter whose scene is shown, or none during a performance.
pub live backstage = if @wants_backstage { @career.next_chapter() } else { none }

// Only the latest performance can be changed.
pub live can_check_sound = @backstage is none and 0 < @position == @career.takes.size
pub live is_checking_sound = @wants_sound_check and @can_check_sound

pub live group = match @backstage {
  some(chapter) => @career.group_before(chapter)
  none => @career.group_after(@position)
}

pub live arrangement = arrange(@career.song, @group)

// The code for a link to the performance that's shown.
pub live code = @played.up_to(@position).code()

pub fn score() -> Score { score_of(@career.song, @group) }

// One of the two performances that Compare plays.
pub data Side { label: Text, chapter: Chapter, group: Group }

pub live sides: (Side, Side)? = sides_of(@career.takes[..@position], @is_checking_sound)

// A comparison lasts through a pause, and is over when the player stops.
var wanted_line: Int? = none
pub live compared_line = if player.is_playing or player.seconds > 0.0 { @wanted_line } else { none }

pub live comparison: Comparison? = if @compared_line is some(line)
    and @sides is some((first, second)) {
  Comparison { line, first: first.group, second: second.group }
} else {
  none
}

pub live is_first_side =
  @comparison is some(both) and player.seconds < both.changeover(@career.song)

// The side that's on stage in place of the performance that's shown.
pub live earlier_side = if @is_first_side { @sides.map(both => both.0) } else { none }

fn sides_of(takes: [Take], is_checking_sound: Bool) -> (Side, Side)? {
  made = try takes.last()
  if is_checking_sound {
    return (
      Side { label: "Their way", chapter: made.chapter, group: made.group.their_way() },
      Side { label: "Your way", chapter: made.chapter, group: made.group },
    )
  }

  (side_of(try takes.get(takes.size - 2)), side_of(made))
}

fn side_of(made: Take) -> Side {
  Side {
    label: "{made.chapter.year}: {made.chapter.venue}",
    chapter: made.chapter,
    group: made.group,
  }
}

pub fn compare(line: Int) {
  (first, second) = @sides else return
  @wanted_line = line
  player.play(Comparison { line, first: first.group, second: second.group }.score(@career.song))
}

pub fn play(from: F64 = 0.0) {
  @wanted_line = none
  player.play(score(), from: from)
}

pub fn play_line(line: Int) { play(from: seconds_at(@group.style, line * line_ticks)) }

// Goes on from where the player has got to, in the song or in a comparison.
pub fn resume() {
  both = @comparison else return play(from: player.seconds)
  player.play(both.score(@career.song), from: player.seconds)
}

pub fn hear_take(count: Int) {
  show(count, false)
  play()
}

pub fn go_backstage() { show(@career.takes.size, true) }

pub fn decide(index: Int) {
  var next = copy @played
  next.choices.push(index)
  if keep(next, @current) { hear_take(next.choices.size) }
}

// A comparison is of other things inside the sound check than outside it, so going in or out ends
// one.
pub fn show_sound_check(is_open: Bool) {
  if @comparison is not none { player.stop() }
  @wants_sound_check = is_open
  Window.focus(if is_open { "heading" } else { "sound-check" })
}

// Replaces the latest performance's sound check. A song that's playing goes on, the new way.
pub fn check_sound(asked: SoundCheck) {
  if asked == @group.sound_check { return }
  if keep(@played.with_sound_check(asked), @current) and player.is_playing { resume() }
}

// Takes back all but the first `count` decisions. `seen` is the career that the player was asked
// about, here and below.
pub fn reconsider(seen: Saved, count: Int) {
  if keep(seen.up_to(count), seen) { go_backstage() }
}

pub fn start_over(seen: Saved) {
  if keep(new_career(), seen) { show_latest() }
}

// The address is all that's kept of a linked career, so this leaves it for Back to return to.
pub fn return_to_own() {
  router.push("?")
  @borrowed = none
  show_latest()
}

task follow_back_and_forward {
  restart on router.url

  if router.arrival != :back_forward { return }
  @borrowed = career_in_address()
  show_latest()
}

// The player's own group is kept from when it's first shown, but never in place of a save.
task keep_first_group {
  run while not @is_borrowed

  if @own.found is not none { return }

  // Another tab may have saved, unnoticed, while this one was showing a link.
  @own.read_again()
  if @own.is_unreadable {
    @first_career = stand_in_career()
  } else if @own.found is none {
    @own.change(_ => {})
  }
}

// What's played while there's no save that can be read. An unreadable one has to be left alone, so
// the group is then made from its text, to be the same at every visit.
fn stand_in_career() -> Saved {
  text = Storage.get(:local, save_key) else return new_career()
  Saved { seed: Int(crc32(0, text)) % seed_count }
}

fn has_link() -> Bool { router.query("career") is not none }

fn career_in_address() -> Saved? { from_code(router.query("career") else "") }

fn new_career() -> Saved { Saved { seed: Random.below(seed_count) } }

// Every change to a career comes through here. If another tab has moved it on from `seen`, this
// changes nothing, shows where it has got to, and returns false.
fn keep(next: Saved, seen: Saved) -> Bool {
  is_kept = if @is_borrowed { keep_in_address(next, seen) } else { keep_in_browser(next, seen) }
  if not is_kept { show_latest() }
  is_kept
}

fn keep_in_address(next: Saved, seen: Saved) -> Bool {
  if @borrowed != seen { return false }
  @borrowed = next
  router.replace("?career={next.code()}")
  true
}

fn keep_in_browser(next: Saved, seen: Saved) -> Bool {
  is_kept = @own.change(newest => {
    if newest != seen { return false }
    newest = next
    true
  })

  if is_kept and has_link() { router.replace("?") }
  is_kept
}

fn show_latest() { show(Chapter.all.size, false) }

fn show(count: Int, wants_backstage: Bool) {
  player.stop()
  player.clear_focus()
  (@wanted_position, @wants_backstage) = (count, wants_backstage)
  @wants_sound_check = false
  Window.focus("heading")
  Window.scroll_to("top")
}
