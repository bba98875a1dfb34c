// Finds why something is so in a performance, or has stopped. The causes have no words here.
import ../arranging/casting { can_sing, is_willing, named_part }
import ../music/part { Part }
import ../people/group { Seat, seats }
import ./facts { Topic }
import ./version { Version }

// Whom the key was chosen for.
pub type KeyCause = asked | for_lead(Seat) | for_lead_and_soloist(lead: Seat) | for_nobody

pub fn why_in_key(now: Version) -> KeyCause {
  if now.arrangement.tonic != now.their_way.tonic { return :asked }
  lead = now.arrangement.lines[0].front?.seat else return :for_nobody
  is_shared = now.arrangement.lines.any(sung => sung.front?.seat is some(other) and other != lead)
  if is_shared { :for_lead_and_soloist(lead) } else { :for_lead(lead) }
}

// Why a part's owner isn't singing it in a line.
pub type Vacancy = gone | out_of_reach | moved(to: Part)

pub fn why_vacant(now: Version, part: Part, line: Int) -> Vacancy {
  owner = now.group.owner(part)
  if not now.group.is_present(owner) { return :gone }
  if not can_sing(now.group, owner, part) { return :out_of_reach }
  :moved(now.arrangement.lines[line].casting.parts[owner] else panic("an able owner is never idle"))
}

// Why nobody else has taken it.
pub type Excuse = nobody_able | needed_elsewhere(able: List<Seat>) | rivalry(Seat) | sulking(Seat)

fn why_uncovered(now: Version, part: Part, line: Int) -> Excuse {
  owner = now.group.owner(part)
  parts = now.arrangement.lines[line].casting.parts
  able = seats.filter(seat => seat != owner and can_sing(now.group, seat, part))
  if able.is_empty() { return :nobody_able }
  refuser = able.first_where(seat => parts[seat] != :lead and not is_willing(now.group, seat, part))
    else return :needed_elsewhere(able)

  if now.group.feeling(refuser, owner) == :rivals { :rivalry(refuser) } else { :sulking(refuser) }
}

// A backing singer has a part that they wouldn't have had without the sound check. Either they were
// named for it, or it was left to them.
pub data Move { seat: Seat, part: Part, is_named: Bool }

fn move_of(now: Version, seat: Seat, part: Part) -> Move {
  Move { seat, part, is_named: named_part(now.group, seat) is not none }
}

pub type Gap = uncovered(Vacancy, Excuse) | singer_moved(Move)

pub fn why_empty(now: Version, part: Part, line: Int) -> Gap {
  usual = now.their_way.lines[line].casting.singer_of(part)
    else return :uncovered(why_vacant(now, part, line), why_uncovered(now, part, line))

  other =
    now.arrangement.lines[line].casting.parts[usual] else panic("an idle singer would fill it")
  :singer_moved(move_of(now, usual, other))
}

pub type Idleness = no_open_part | part_taken(Move)

pub fn why_silent(now: Version, seat: Seat, line: Int) -> Idleness {
  usual = now.their_way.lines[line].casting.parts[seat] else return :no_open_part
  other =
    now.arrangement.lines[line].casting.singer_of(usual) else panic("an idle singer would fill it")
  :part_taken(move_of(now, other, usual))
}

// Why a soloist who's still there has lost the bridge.
pub type LostBridge = taken_over | not_promised | offered_to_absent(Seat) | offered_to_lead(Seat)

pub fn why_no_solo(now: Version) -> LostBridge {
  other = now.group.soloist else return :not_promised
  if not now.group.is_present(other) { return :offered_to_absent(other) }
  if now.is_leading(other) { :offered_to_lead(other) } else { :taken_over }
}

// Why something is no longer heard in a line. The "other" is the friend who was followed, or the
// rival who was hummed behind.
pub type Stop =
  | recast
  | sound_check
  | other_gone
  | other_silent
  | other_holds_back(rival: Seat)
  | other_below(singer: Seat)
  | other_out_of_spotlight
  | fell_out(since: Text)
  | cooled(since: Text)
  | made_peace(since: Text)
  | has_tune
  | has_no_part
  | holds_back(singer: Seat, rival: Seat)
  | follows(singer: Seat, friend: Seat)
  | content
  | snubs(singer: Seat, rival: Seat)
  | has_spotlight

pub fn why_stopped(now: Version, topic: Topic, line: Int) -> Stop {
  match topic {
    :covers(_, _) | :empty(_) | :idle(_) => if now.is_theirs(topic, line) {
      :sound_check
    } else {
      :recast
    }
    :follows(seat, friend) => why_not_following(now, seat, friend, line)
    :holds_back(seat, rival) => why_not_humming(now, seat, rival, line)
    :flourishes(seat) => why_modest(now, seat, line)
    else => panic("that doesn't stop line by line")
  }
}

// This and the next go through what manner.stet asks of a harmony or a hum. The causes that hold in
// every line come first, so that they get a single note.
fn why_not_following(now: Version, seat: Seat, friend: Seat, line: Int) -> Stop {
  if not now.group.is_present(friend) { return :other_gone }
  bond = now.group.bond(seat, friend)
  if bond.feeling == :rivals { return :fell_out(bond.since) }
  if bond.feeling == :civil { return :cooled(bond.since) }
  if why_not_backing(now, seat, friend, line) is some(cause) { return cause }
  manners = now.arrangement.lines[line].manners
  if manners[friend] is :holding_back(rival) { return :other_holds_back(rival) }
  match manners[seat] {
    :holding_back(rival) => :holds_back(seat, rival)
    :following(other) => :follows(seat, other)
    :plain | :guiding => :other_below(seat)
  }
}

fn why_not_humming(now: Version, seat: Seat, rival: Seat, line: Int) -> Stop {
  if not now.group.is_present(rival) { return :other_gone }
  bond = now.group.bond(seat, rival)
  if bond.feeling != :rivals { return :made_peace(bond.since) }
  if why_not_backing(now, seat, rival, line) is some(cause) { return cause }
  sung = now.arrangement.lines[line]
  if sung.casting.parts[rival] == sung.answer and sung.manners[seat] is :holding_back(other) {
    return :holds_back(seat, other)
  }

  :other_out_of_spotlight
}

// Why `seat` can't be singing behind `other` in this line, whatever lies between them.
fn why_not_backing(now: Version, seat: Seat, other: Seat, line: Int) -> Stop? {
  parts = now.arrangement.lines[line].casting.parts
  if parts[seat] == :lead { return :has_tune }
  if parts[seat] is none { return :has_no_part }
  if parts[other] is none { :other_silent } else { none }
}

fn why_modest(now: Version, seat: Seat, line: Int) -> Stop {
  if not now.group.singers[seat].is_ambitious() { return :content }
  if now.arrangement.lines[line].manners[seat] is :holding_back(rival) {
    return :snubs(seat, rival)
  }

  if now.has_tune(seat, line) { :has_spotlight } else { :has_no_part }
}
