// Plays a score through the browser's audio, and knows how far it has got.
import browser
import sound

import ../people/group { Seat }
import ../synth/band { Band }
import ../synth/score { Score }

// This is a port so that a test can have a browser with no sound.
pub port Speakers {
  exist() -> Bool
}

pub data BrowserSpeakers {}

pub BrowserSpeakers is Speakers {
  fn exist(self) -> Bool { window.supports("AudioContext") }
}

pub var is_playing = false

// How far the performance has got. It stays there during a pause.
pub var seconds = 0.0

// The singer whom the listener has picked out.
pub var focus: Seat? = none

pub type Silence = unsupported | not_loaded

// Why the latest performance had to go ahead without sound, if it did.
pub var silence: Silence? = none

// A browser allows sound only after a click or a key press, so this isn't made until a song starts.
var audio: AudioContext? = none

// A context that has failed to load the band never tries again, and it may fail after its song has
// been stopped. So each performance gets a new one, until one has been heard.
var has_been_heard = false

pub fn play(score: Score, from: F64 = 0.0) {
  if not @has_been_heard and Speakers.exist() {
    if @audio is some(spent) { close(spent) }
    @audio = AudioContext(latency_hint: :playback)
  }

  (@is_playing, @seconds) = (true, from)
  perform(score)
}

action close(context: AudioContext) {
  overlap if running

  await context.close()
}

pub fn pause() {
  perform.stop()
  @is_playing = false
}

pub fn stop() {
  pause()
  @seconds = 0.0
}

pub fn toggle_focus(seat: Seat) {
  @focus = if @focus == seat { none } else { seat }
}

pub fn clear_focus() { @focus = none }

action perform(score: Score) {
  restart if running

  if await perform_aloud(score) is some(reason) {
    @silence = reason
    await keep_time(score.seconds, 0.0, () => {})
  }

  (@is_playing, @seconds) = (false, 0.0)
}

// Returns the reason if it can't. The band lives on the audio thread until the action ends, and
// without https there's no such thread.
fn perform_aloud(score: Score) -> Silence? {
  context = @audio else return :unsupported
  if not context.supports("audioWorklet") { return :unsupported }
  await context.resume() catch _ { return :unsupported }
  (rate, from, first_focus) = (context.sample_rate, @seconds, @focus)
  var (node, band) = await sound.keep(
    context,
    () => Band(score, rate, from: from, focus: first_focus),
    Band.fill,
    channels: 2,
  ) else return :not_loaded
  node.connect(context.destination)
  (@silence, @has_been_heard) = (none, true)

  var heard_focus = first_focus
  await keep_time(score.seconds, context.base_latency, () => {
    wanted = @focus
    if wanted != heard_focus { await band.run((edit it) => it.focus = wanted) }
    heard_focus = wanted
  })

  none
}

// Moves `seconds` along until `end`, starting `delay` late, since sound takes a while to come out.
fn keep_time(end: F64, delay: F64, each_frame: fn()) {
  (from, began) = (@seconds, Clock.monotonic())
  while @seconds < end {
    _ = await Window.next_frame()
    @seconds = from + max(F64((Clock.monotonic() - began).ms()) / 1000.0 - delay, 0.0)
    await each_frame()
  }
}
