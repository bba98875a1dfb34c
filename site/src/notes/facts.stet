// Lists what there is to say about an arrangement, so that two of them can be compared.
import ../arranging/arrangement { Arrangement, SungLine }
import ../arranging/casting { named_part }
import ../music/part { Part }
import ../music/style { Style }
import ../people/group { Credit, Group, Seat, seats }
import ../people/singer { lost_to_age }

pub type Topic =
  | absent(Seat)
  | leads(Seat)
  | solos(Seat)
  | key(tonic: Int)
  | style(Style)
  | credit(Credit)
  | strained(Seat, semitones: Int)
  | aged(semitones: Int)
  | covers(Seat, Part)
  | kept_on(Seat, Part)
  | empty(Part)
  | idle(Seat)
  | follows(Seat, friend: Seat)
  | holds_back(Seat, rival: Seat)
  | flourishes(Seat)

// `lines` has the positions of the song's lines in which it's so. It's empty for a fact about the
// whole performance.
pub data Fact { topic: Topic, lines: List<Int> = [] }

pub fn facts_of(group: Group, arrangement: Arrangement) -> List<Fact> {
  var lines_by_topic = Map<Topic, List<Int>>()
  for i, sung in arrangement.lines {
    for topic in topics_of_line(group, sung) { lines_by_topic.get_or_insert(topic, []).push(i) }
  }

  overall_topics(group, arrangement).map(topic => Fact { topic })
    + lines_by_topic.map((topic, lines) => Fact { topic, lines })
}

fn overall_topics(group: Group, arrangement: Arrangement) -> List<Topic> {
  var topics = seats.filter(seat => not group.is_present(seat)).map(seat => Topic.absent(seat))
  front = arrangement.lines[0].front?.seat
  if front is some(seat) { topics.push(:leads(seat)) }
  for sung in arrangement.lines {
    if sung.front?.seat is some(seat) and front != seat { topics.push(:solos(seat)) }
  }

  if not group.present().is_empty() { topics.push(:key(arrangement.tonic)) }
  topics.push(:style(group.style))
  if group.credit != :unsettled { topics.push(:credit(group.credit)) }
  for seat in group.present() {
    if group.singers[seat].strain > 0 { topics.push(:strained(seat, group.singers[seat].strain)) }
  }

  lost = lost_to_age(group.year)
  if lost > 0 and not group.present().is_empty() { topics.push(:aged(lost)) }
  topics
}

pub fn topics_of_line(group: Group, sung: SungLine) -> List<Topic> {
  var topics = List<Topic>()
  for part in Part.all {
    match sung.casting.singer_of(part) {
      some(seat) => if part != :lead and seat != group.owner(part) {
        topics.push(:covers(seat, part))
      } else if named_part(group, seat) == part {
        topics.push(:kept_on(seat, part))
      }
      none => topics.push(:empty(part))
    }
  }

  for seat in group.present() {
    if sung.casting.parts[seat] is none { topics.push(:idle(seat)) }
    if sung.manners[seat] is :following(friend) { topics.push(:follows(seat, friend)) }
    if sung.manners[seat] is :holding_back(rival) { topics.push(:holds_back(seat, rival)) }
    if sung.flourish_start[seat] is not none { topics.push(:flourishes(seat)) }
  }

  topics
}

// Given lines and their reasons, gives each reason with just the lines that it's true of.
pub fn by_reason<R: Key + Copy>(reasons: [(Int, R)]) -> Map<R, List<Int>> {
  claim every given in reasons {
    result.get(given.1) is some(sharing) and sharing.has(given.0)
  }

  claim every reason, sharing in result {
    every line in sharing { reasons.has((line, reason)) }
  }

  var found = Map<R, List<Int>>()
  for at, (line, reason) in reasons {
    // Without this the proof is a long search, which an edit elsewhere can lose.
    invariant every done in reasons[..at] {
      found.get(done.1) is some(sharing) and sharing.has(done.0)
    }

    found.get_or_insert(reason, []).push(line)
  }

  found
}

spec fn is_so_in(facts: [Fact], topic: Topic, line: Int) -> Bool {
  any fact in facts { fact.topic == topic and fact.lines.has(line) }
}

spec fn has_topic(facts: [Fact], topic: Topic) -> Bool {
  any fact in facts { fact.topic == topic }
}

// Whether a fact says anything that these others don't.
spec fn adds_to(others: [Fact], fact: Fact) -> Bool {
  not has_topic(others, fact.topic)
    or any line in fact.lines { not is_so_in(others, fact.topic, line) }
}

// A fact has `begun` if it's new in any line, and comes with all of its lines. One that has `ended`
// comes with just the lines where it has, and may go on in others.
pub data Changes { begun: List<Fact>, ended: List<Fact> }

pub fn changes_between(before: [Fact], after: [Fact]) -> Changes {
  claim every fact in after { result.begun.has(fact) == adds_to(before, fact) }
  claim every fact in result.begun { after.has(fact) }

  // Whatever has stopped in a line is reported for that line, even if it goes on in others.
  claim every fact in before {
    every line in fact.lines {
      is_so_in(after, fact.topic, line) or is_so_in(result.ended, fact.topic, line)
    }
  }

  claim every fact in before { has_topic(after, fact.topic) or result.ended.has(fact) }

  // Nothing is said to have stopped where it never was, or where it goes on.
  claim every fact in result.ended {
    has_topic(before, fact.topic) and adds_to(after, fact) and every line in fact.lines {
      is_so_in(before, fact.topic, line) and not is_so_in(after, fact.topic, line)
    }
  }

  Changes {
    begun: after.filter(fact => fact.beyond(before) is not none),
    ended: before.filter_map(fact => fact.beyond(after)),
  }
}

// The part of a fact that these others don't have, if there is any.
fn Fact.beyond(self, others: [Fact]) -> Fact? {
  claim (result is not none) == adds_to(others, self)
  claim if not has_topic(others, @topic) { result == self }
  claim if result is some(rest) { rest.topic == @topic and adds_to(others, rest) }
  claim if result is some(rest) {
    every line: Int {
      rest.lines.has(line) == (@lines.has(line) and not is_so_in(others, @topic, line))
    }
  }

  alike = others.filter(other => other.topic == @topic)
  if alike.is_empty() { return self }
  lines = @lines.filter(line => not alike.any(other => other.lines.has(line)))
  if lines.is_empty() { none } else { Fact { topic: @topic, lines } }
}
