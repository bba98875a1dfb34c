// Plays a score through the browser's audio, and knows how far it has got.
import browser
import sound

import ../people/group { Seat }
import ../synth/band { Band }
import ../synth/score { Score }

// This is a port so that a test can have a browser with no sound.
pub port Speakers {
  exist() -> Bool
}

pub data BrowserSpeakers {}

pub BrowserSpeakers is Speakers {
  fn exist(self) -> Bool { window.supports("AudioContext") }
}

pub var is_playing = false

// How far the performance has got. It stays there during a pause.
pub var seconds = 0.0

// The singer whom the listener has picked out.
pub var focus: Seat? = none

// Whether the latest performance had to go ahead without sound.
pub var is_silent = false

// A browser allows sound only after a click or a key press, so this is made on the first one.
var audio: AudioContext? = none

pub fn play(score: Score, from: F64 = 0.0) {
  if @audio is none and Speakers.exist() { @audio = AudioContext(latency_hint: :playback) }

  (@is_playing, @seconds) = (true, from)
  perform(score)
}

pub fn pause() {
  perform.stop()
  @is_playing = false
}

pub fn stop() {
  pause()
  @seconds = 0.0
}

pub fn toggle_focus(seat: Seat) {
  @focus = if @focus == seat { none } else { seat }
}

pub fn clear_focus() { @focus = none }

action perform(score: Score) {
  restart if running

  if not await perform_aloud(score) {
    @is_silent = true
    await keep_time(score.seconds, 0.0, () => {})
  }

  (@is_playing, @seconds) = (false, 0.0)
}

// Returns false if this browser can't. The band lives on the audio thread until the action ends.
fn perform_aloud(score: Score) -> Bool {
  context = @audio else return false
  await context.resume() catch _ { return false }
  (rate, from, first_focus) = (context.sample_rate, @seconds, @focus)
  var (node, band) = await sound.keep(
    context,
    () => Band(score, rate, from: from, focus: first_focus),
    Band.fill,
    channels: 2,
  ) else return false
  node.connect(context.destination)
  @is_silent = false

  var heard_focus = first_focus
  await keep_time(score.seconds, context.base_latency, () => {
    wanted = @focus
    if wanted != heard_focus { await band.run((edit it) => it.focus = wanted) }
    heard_focus = wanted
  })

  true
}

// Moves `seconds` along until `end`, starting `delay` late, since sound takes a while to come out.
fn keep_time(end: F64, delay: F64, each_frame: fn()) {
  (from, began) = (@seconds, Clock.monotonic())
  while @seconds < end {
    _ = await Window.next_frame()
    @seconds = from + max(F64((Clock.monotonic() - began).ms()) / 1000.0 - delay, 0.0)
    await each_frame()
  }
}
