// The whole arrangement as a picture, with time running across and pitch running up.
import ../arranging/arrangement { Arrangement, SungLine }
import ../music/part { Part, register }
import ../music/phrase { Note, bar_ticks, line_ticks }
import ../music/song { answer_start }
import ../people/group { Seat, seats }

// The picture's units are ticks and semitones, and its top edge is this pitch.
const top_pitch = 84
const height = 50

pub view Roll(arrangement: Arrangement, ticks: Int, playhead: F64?, focus: Seat?) {
  <svg
    class="roll"
    viewBox="0 0 {ticks} {height}"
    preserveAspectRatio="none"
    role="img"
    aria-label="Each singer's notes, from left to right, with higher notes higher up"
  >
    for i, sung in arrangement.lines key i {
      <g class="roll-line" transform="translate({i * line_ticks} 0)">
        <RollLine sung={sung} focus={focus}/>
      </g>
    }
    if playhead is some(tick) {
      <rect class="played" width={max(tick, 0.0)} height={height}/>
      <path class="playhead" d="M{tick} 0V{height}"/>
    }
  </svg>
}

view RollLine(sung: SungLine, focus: Seat?) {
  <path class="divider" d="M0 0V{height}"/>
  if sung.answer is some(part) and sung.casting.is_vacant(part) {
    <Gap part={part} start={answer_start} length={bar_ticks}/>
  }
  if sung.front is none { <Gap part={:lead} start={0} length={answer_start}/> }
  for seat in seats {
    <g
      class="voice seat-{seat} {weight(sung, seat)}"
      class.dimmed={focus is not none and focus != seat}
    >
      for i, note in sung.phrases[seat].notes key i { <NoteBar note={note}/> }
    </g>
  }
}

fn weight(sung: SungLine, seat: Seat) -> Literal {
  if sung.front?.seat == seat { return "melody" }
  if sung.manners[seat] is :holding_back(_) { "hummed" } else { "backing" }
}

view NoteBar(note: Note) {
  <path
    class.answer={note.start >= answer_start}
    d="M{note.start} {top_pitch - note.pitch}h{F64(note.end - note.start) - 0.3}"
  />
}

// Marks the place where a part would have been heard.
view Gap(part: Part, start: Int, length: Int) {
  <rect
    class="gap"
    x={start + 1}
    y={top_pitch - register(part).middle() - 6}
    width={length - 2}
    height="12"
  />
}
