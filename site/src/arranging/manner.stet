// How friendship, rivalry and ambition change the way that a backing part is sung.
import ../music/part { Part }
import ../people/group { Group, Seat, seats }
import ./casting { Casting }

// Someone who's `guiding` sings a moving line, so that a friend has something to follow.
pub type Manner = plain | holding_back(rival: Seat) | following(friend: Seat) | guiding

// The spotlight is on whoever has the line's melody, and on whoever has its answer.
spec fn is_in_spotlight(casting: Casting, featured: Part?, seat: Seat) -> Bool {
  casting.parts[seat] is some(part) and (part == :lead or part == featured)
}

pub fn manner_of(group: Group, casting: Casting, featured: Part?, seat: Seat) -> Manner {
  // Backing a rival means holding back.
  claim if casting.is_backing(seat) and casting.singer_of(:lead) is some(front) {
    if group.feeling(seat, front) == :rivals { result == :holding_back(front) }
  }

  // Backing a friend means harmonizing with them, unless a rival has the line's answer.
  claim if casting.is_backing(seat) and casting.singer_of(:lead) is some(front) {
    if group.feeling(seat, front) == :friends {
      result == :following(front) or result is :holding_back(_)
    }
  }

  // Nobody does either for any other reason.
  claim if result is :holding_back(rival) { group.feeling(seat, rival) == :rivals }
  claim if result is :following(friend) { group.feeling(seat, friend) == :friends }

  // A backing singer holds back just when a rival has the melody or the answer.
  claim if result is :holding_back(rival) { is_in_spotlight(casting, featured, rival) }
  claim every other: Seat {
    if casting.is_backing(seat)
        and group.feeling(seat, other) == :rivals
        and is_in_spotlight(casting, featured, other) {
      result is :holding_back(_)
    }
  }

  // Whoever's followed has a higher part, so their notes are written first.
  claim if result is :following(friend) {
    casting.parts[friend] is some(theirs)
      and casting.parts[seat] is some(own)
      and Int(theirs) < Int(own)
  }

  if not casting.is_backing(seat) { return :plain }
  if rival_in_spotlight(group, casting, featured, seat) is some(rival) {
    return :holding_back(rival)
  }

  if friend_to_follow(group, casting, featured, seat) is some(friend) { return :following(friend) }
  is_followed = seats.any(other => friend_to_follow(group, casting, featured, other) == seat)
  if is_followed { :guiding } else { :plain }
}

// The ambitious can't resist a long note, unless they're busy snubbing a rival.
pub fn adds_flourish(group: Group, casting: Casting, featured: Part?, seat: Seat) -> Bool {
  spec is_snubbing = any other: Seat {
    group.feeling(seat, other) == :rivals and is_in_spotlight(casting, featured, other)
  }

  claim result
    == (group.singers[seat].ambition is not none and casting.is_backing(seat) and not is_snubbing)

  group.singers[seat].is_ambitious()
    and casting.is_backing(seat)
    and rival_in_spotlight(group, casting, featured, seat) is none
}

fn rival_in_spotlight(group: Group, casting: Casting, featured: Part?, seat: Seat) -> Seat? {
  if casting.singer_of(:lead) is some(front) and group.feeling(seat, front) == :rivals {
    return front
  }

  answerer = try casting.singer_of(try featured)
  if group.feeling(seat, answerer) == :rivals { answerer } else { none }
}

// A singer follows the friend who has the highest part above their own, the melody above all.
fn friend_to_follow(group: Group, casting: Casting, featured: Part?, seat: Seat) -> Seat? {
  claim if result is some(friend) { group.feeling(seat, friend) == :friends }

  own = try casting.parts[seat]
  if rival_in_spotlight(group, casting, featured, seat) is not none { return none }
  for part in Part.all {
    if part == own { break }
    other = casting.singer_of(part) else continue
    is_open = part == :lead or rival_in_spotlight(group, casting, featured, other) is none
    if is_open and group.feeling(seat, other) == :friends { return other }
  }

  none
}
