// The group in performance. Every pose and every open mouth is read from the arrangement.
import ../arranging/arrangement { Arrangement, SungLine }
import ../music/phrase { line_ticks }
import ../music/song { answer_start }
import ../people/group { Group, Seat, seats }
import ./figure { Figure, Pose }

// `tick` is none while nothing's playing. If there's an `only_line`, nothing outside it is sung.
pub view Stage(
  group: Group,
  arrangement: Arrangement,
  tick: Int?,
  only_line: Int?,
  children: view(),
) {
  live line = only_line else ((tick else 0) / line_ticks).clamp(0, arrangement.lines.size - 1)
  live sung = arrangement.lines[@line]
  live within = tick.map(at => at - @line * line_ticks) else -1

  <svg
    class="picture stage"
    class.playing={tick is not none}
    viewBox="0 0 900 400"
    role="img"
    aria-label={describe(group)}
    style.--beat="{60.0 / arrangement.style.beats_a_minute}s"
  >
    children()
    <g class="spotlight" style.translate="{x_of(group, in_spotlight(group, @sung, @within))}px 0">
      <path d="M-24 0H24L92 362H-92Z"/>
      <ellipse cy="362" rx="92" ry="18"/>
    </g>
    for seat in seats {
      <g
        class="spot"
        data-singer={group.name_of(seat)}
        transform="translate({x_of(group, seat)} 360)"
      >
        if group.is_present(seat) {
          note = @sung.phrases[seat].note_at(@within)
          <Figure
            group={group}
            seat={seat}
            pose={pose_of(@sung, seat, @within)}
            facing={facing_of(group, @sung, seat)}
            vowel={note?.syllable.vowel}
          />
        }
        <Microphone/>
        <text class="name" class.gone={not group.is_present(seat)} y="27">
          {group.name_of(seat)}
        </text>
      </g>
    }
  </svg>
}

view Microphone() {
  <g class="microphone">
    <path d="M-22 6V-158l6-10M-36 6h28"/>
    <rect x="-20" y="-187" width="13" height="22" rx="6" transform="rotate(22 -14 -172)"/>
  </g>
}

fn describe(group: Group) -> Text {
  names = group.present().map(seat => group.name_of(seat))
  if names.is_empty() { "An empty stage" } else { "On stage: {names.join(", ")}" }
}

fn x_of(group: Group, seat: Seat) -> Int { 450 + group.spot(seat) * 158 }

// During an answer that nobody sings, the light falls on the place where its owner used to stand.
fn in_spotlight(group: Group, sung: SungLine, tick: Int) -> Seat {
  if tick >= answer_start and sung.answer is some(part) {
    return sung.casting.singer_of(part) else group.owner(part)
  }

  sung.front?.seat else group.lead
}

fn pose_of(sung: SungLine, seat: Seat, tick: Int) -> Pose {
  part = sung.casting.parts[seat] else return :resting
  if tick >= answer_start {
    return if sung.answer == part {
      :leading
    } else if sung.manners[seat] is :holding_back(_) {
      :arms_folded
    } else {
      :resting
    }
  }

  if sung.flourish_start[seat] is some(start) and tick >= start { return :soaring }
  if part == :lead { return :leading }
  match sung.manners[seat] {
    :holding_back(_) => :arms_folded
    :following(_) | :guiding => :embracing
    :plain => :snapping
  }
}

// Singers turn toward a friend, and away from a rival.
fn facing_of(group: Group, sung: SungLine, seat: Seat) -> Int {
  other = match sung.manners[seat] {
    :holding_back(rival) => return side_of(group, rival, seat)
    :following(friend) => friend
    :guiding => seats.first_where(follower => sung.manners[follower] == :following(seat)) else seat
    :plain => seat
  }

  side_of(group, seat, other)
}

// Returns 1 if `other` stands to the right of `seat`, and -1 if to the left.
fn side_of(group: Group, seat: Seat, other: Seat) -> Int {
  (group.spot(other) - group.spot(seat)).clamp(-1, 1)
}
