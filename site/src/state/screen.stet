// Which part of the career is on the screen.
import router

import ../arranging/arrangement { arrange }
import ../story/chapters { Chapter }
import ./game
import ./link
import ./player

type Place = on_stage | in_sound_check | backstage

// A page opens on the latest performance, however far that is.
var wanted_position: Int = Chapter.all.size
var wanted_place = Place.on_stage

// How many decisions lie behind what's shown. None at all gives the group in their stairwell.
pub live position = min(@wanted_position, game.career.takes.size)
pub live later_decisions = game.career.takes.size - @position
pub live shown_take = game.career.takes.get(@position - 1)

// This is the chapter whose scene is shown, or none during a performance.
pub live backstage = if @wanted_place == :backstage { game.career.next_chapter() } else { none }

// Only the latest performance can be changed.
pub live can_check_sound = @backstage is none and 0 < @position == game.career.takes.size
pub live is_checking_sound = @wanted_place == :in_sound_check and @can_check_sound

pub live group = match @backstage {
  some(chapter) => game.career.group_before(chapter)
  none => game.career.group_after(@position)
}

pub live arrangement = arrange(game.career.song, @group)

// The code for a link to the performance that's shown.
pub live code = game.played.up_to(@position).code()

pub fn show_take(count: Int) { show(count, :on_stage) }

pub fn show_latest() { show_take(Chapter.all.size) }

pub fn go_backstage() { show(game.career.takes.size, :backstage) }

fn show(count: Int, place: Place) {
  player.stop()
  player.clear_focus()
  (@wanted_position, @wanted_place) = (count, place)
  Window.focus("heading")
  Window.scroll_to("top")
}

// The sound check is beside the stage, so going in or out doesn't stop the song.
pub fn show_sound_check() {
  @wanted_place = :in_sound_check
  Window.focus("heading")
}

pub fn hide_sound_check() {
  @wanted_place = :on_stage
  Window.focus("sound-check")
}

pub fn return_to_own() {
  link.leave()
  show_latest()
}

task follow_back_and_forward {
  restart on router.url

  if router.arrival != :back_forward { return }
  link.read_again()
  show_latest()
}
