// The rhythms and nonsense words that backing singers use.
import ../music/part { Part }
import ../music/style { Style }
import ../music/syllable { Syllable, Vowel }

// One note of a figure, timed from the start of its bar. `step` counts up the scale from the note
// that the figure is built on.
pub data Stroke { start: Int, end: Int, syllable: Syllable, step: Int }

fn stroke(start: Int, end: Int, text: Str, vowel: Vowel, step: Int = 0) -> Stroke {
  Stroke { start, end, syllable: Syllable { text, vowel }, step }
}

pub fn harmony(style: Style) -> List<Stroke> {
  match style {
    :doo_wop => [stroke(0, 6, "doo", :oo), stroke(6, 14, "wah", :ah)]
    :ballad => [stroke(0, 15, "ooh", :oo)]
    :disco => [stroke(2, 4, "ha", :ah), stroke(6, 8, "ha", :ah), stroke(10, 16, "hoo", :oo)]
  }
}

pub fn bass(style: Style) -> List<Stroke> {
  match style {
    :doo_wop => [
      stroke(0, 5, "bom", :ah),
      stroke(6, 8, "ba", :uh),
      stroke(8, 11, "bom", :ah, step: 2),
      stroke(12, 15, "bom", :ah, step: 4),
    ]
    :ballad => [stroke(0, 8, "doom", :oo), stroke(8, 15, "doom", :oo, step: 4)]
    :disco => [
      stroke(0, 3, "dum", :uh), stroke(4, 6, "dum", :uh), stroke(6, 8, "ba", :ah, step: 4),
      stroke(8, 11, "dum", :uh), stroke(12, 14, "dum", :uh), stroke(14, 16, "ba", :ah, step: 4),
    ]
  }
}

// What each part sings in the bar that it has to itself. A cover sings the same words and shape.
pub fn answer(part: Part) -> List<Stroke> {
  match part {
    :lead => []
    :high => [
      stroke(0, 2, "ooh-", :oo),
      stroke(2, 6, "wee-", :ee, step: 2),
      stroke(6, 8, "ee-", :ee, step: 1),
      stroke(8, 15, "ooh", :oo),
    ]
    :middle => [
      stroke(0, 2, "shoo-", :oo, step: 2), stroke(2, 4, "be-", :ee, step: 1),
      stroke(4, 6, "doo-", :oo), stroke(6, 8, "be-", :ee, step: -1), stroke(8, 14, "doo", :oo),
    ]
    :low => [
      stroke(0, 4, "whoa-", :oh),
      stroke(4, 6, "oh-", :oh, step: 1),
      stroke(6, 10, "oh", :oh, step: 2),
      stroke(10, 15, "yeah", :eh),
    ]
    :bass => [
      stroke(0, 2, "ba-", :ah, step: 2),
      stroke(2, 4, "ba-", :ah, step: 2),
      stroke(4, 6, "bom-", :ah, step: 1),
      stroke(6, 8, "ba-", :ah, step: 1),
      stroke(8, 14, "bom", :ah),
    ]
  }
}

// A single note that lasts for `ticks`.
pub fn held(ticks: Int) -> List<Stroke> { [stroke(0, ticks, "ah", :ah)] }

// A line that climbs and falls, for two friends to sing side by side.
pub fn duet() -> List<Stroke> {
  [
    stroke(0, 4, "sha-", :ah),
    stroke(4, 6, "la-", :ah, step: 1),
    stroke(6, 12, "la", :ah, step: 2),
    stroke(12, 15, "la", :ah),
  ]
}

// A grudging hum, which comes in half a bar late.
pub fn hum() -> List<Stroke> { [stroke(8, 14, "mm", :mm)] }

// A run of sixteenth notes that turns around its first note, and then holds it until `ticks`.
pub fn flourish(ticks: Int) -> List<Stroke> {
  run = [0, 1, 2, 1, 0, -1, -2, -1]
  var strokes = List.filled_by(run.size, i => stroke(i, i + 1, "", :ah, step: run[i]))
  strokes[0].syllable.text = "whoa"
  strokes + [stroke(run.size, ticks, "", :oh)]
}
