// The career that's being played, and which part of it is on the screen.
import ../arranging/arrangement { arrange }
import ../story/career { Career }
import ../synth/score { score_of }
import ./player

var seed = Random.below(1_000_000)
var choices: List<Int> = []

pub live career = Career(@seed, @choices)

// How many decisions lie behind what's shown. None at all gives the group in their stairwell.
pub var position = 0
pub var is_backstage = false

pub live shown_take = if @position == 0 { none } else { @career.takes.get(@position - 1) }
pub live is_latest = @position == @career.takes.size

pub live group = if @is_backstage and @career.next_chapter() is some(chapter) {
  @career.group_before(chapter)
} else {
  @career.group_after(@position)
}

pub live arrangement = arrange(@career.song, @group)

pub fn play(from: F64 = 0.0) {
  player.play(score_of(@career.song, @group, @arrangement), from: from)
}

pub fn hear_take(count: Int) {
  show(count, false)
  play()
}

pub fn go_backstage() { show(@career.takes.size, @career.next_chapter() is not none) }

pub fn decide(index: Int) {
  @choices.push(index)
  hear_take(@career.takes.size)
}

// Takes back the decision that's shown, and all those after it.
pub fn reconsider() {
  @choices.truncate(max(@position - 1, 0))
  go_backstage()
}

fn show(count: Int, backstage: Bool) {
  player.stop()
  player.clear_focus()
  (@position, @is_backstage) = (count, backstage)
  Window.focus("heading")
  Window.scroll_to("top")
}
