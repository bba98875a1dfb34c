// A card for each singer: their part, their range, their goodwill, and who they get on with.
import icons { Icon }

import ../arranging/arrangement { Arrangement }
import ../drawing/head { Portrait }
import ../music/pitch { Range, pitch_name }
import ../notes/wording { listed }
import ../people/group { Feeling, Group, Seat, seats }
import ../people/singer { most_goodwill }
import ../state/player

// The cards are in the order that the singers stand in.
pub view Cast(group: Group, arrangement: Arrangement, can_listen: Bool) {
  <section class="cast" aria-label="The singers">
    for seat in seats.sorted_by(seat => group.spot(seat)) {
      singer = group.singers[seat]
      <article
        class="singer seat-{seat}"
        class.gone={not singer.is_present()}
        aria-label={singer.name}
      >
        <header>
          <Portrait group={group} seat={seat}/>
          <div><h3>{singer.name}</h3><p class="job">{job_of(group, arrangement, seat)}</p></div>
          if can_listen and singer.is_present() {
            <button
              class="icon ghost small"
              aria-label="Listen closely to {singer.name}"
              data-tip="Listen closely"
              aria-pressed={player.focus == seat}
              on.click={player.toggle_focus(seat)}
            >
              <Icon name={icons.headphones}/>
            </button>
          }
        </header>
        <RangeBar voice={singer.voice.label} young={singer.young_range()} now={group.range(seat)}/>
        <Goodwill amount={singer.goodwill}/>
        <ul class="traits">
          for i, line in traits_of(group, seat) key i { <li>{line}</li> }
        </ul>
      </article>
    }
  </section>
}

// The part that they have in the ending, which is the one line with no solo or answer to cover.
fn job_of(group: Group, arrangement: Arrangement, seat: Seat) -> Text {
  if group.singers[seat].absence is some(why) { return why }
  ending = arrangement.lines.last() else panic("the song has no lines")
  usual = ending.casting.parts[seat]
  has_bridge = usual != :lead and arrangement.lines.any(sung => sung.front?.seat == seat)
  if usual is some(part) {
    return if has_bridge { "{part.label}, and the bridge" } else { part.label }
  }

  if has_bridge { "only the bridge" } else { "no regular part" }
}

// Every bar is drawn on the same stretch of the keyboard, so that they can be compared.
const keyboard = Range { low: 34, high: 82 }

view RangeBar(voice: Str, young: Range, now: Range) {
  <p class="range">
    <span>{voice}</span><span class="reach">"{pitch_name(now.low)} to {pitch_name(now.high)}"</span>
  </p>
  <svg
    class="range-bar"
    viewBox="{keyboard.low} 0 {keyboard.width()} 1"
    preserveAspectRatio="none"
    aria-hidden="true"
  >
    <rect class="young" x={young.low} width={young.width()} height="1"/>
    <rect class="now" x={now.low} width={now.width()} height="1"/>
  </svg>
}

view Goodwill(amount: Int) {
  <p class="goodwill">
    <span class="hearts" role="img" aria-label="Goodwill: {amount} of {most_goodwill}">
      for i in 0..most_goodwill {
        <span class.full={i < amount}><Icon name={icons.heart}/></span>
      }
    </span>
    {attitude(amount)}
  </p>
}

table attitude(goodwill: Int) -> Str {
  0    => "done with you"
  1    => "sulking"
  2    => "hurt"
  3    => "wary"
  4    => "content"
  else => "devoted"
}

fn traits_of(group: Group, seat: Seat) -> List<Text> {
  singer = group.singers[seat]
  (friends, rivals) = (names_of(group, seat, :friends), names_of(group, seat, :rivals))
  var traits = List<Text>()
  if singer.is_ambitious() { traits.push("Wants the spotlight") }
  if not friends.is_empty() { traits.push("Close to {friends}") }
  if not rivals.is_empty() { traits.push("Can't stand {rivals}") }
  if not singer.slights.is_empty() { traits.push("Hasn't forgiven {listed(singer.slights)}") }
  traits
}

fn names_of(group: Group, seat: Seat, feeling: Feeling) -> Text {
  listed(
    seats.filter(other => group.feeling(seat, other) == feeling).map(other => group.name_of(other))
  )
}
