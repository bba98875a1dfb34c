// Explains each way in which one performance differs from an earlier one.
import ../arranging/arrangement { Arrangement, arrange, sound_alike }
import ../arranging/casting { can_sing, is_willing }
import ../music/part { Part }
import ../music/pitch { key_name, pitch_name }
import ../music/song { Song }
import ../people/group { Group, Seat, seats }
import ./facts { Fact, Topic, by_reason, changes_between, facts_of }
import ./wording { extent, every_line, listed, named_lines, partial_extent, semitones }

pub table Heading | label: Str {
  lineup          | "Who's there"
  song            | "The song"
  parts           | "The parts"
  feelings        | "Listen for"
}

// `seat` is the singer whom it's mostly about.
pub data LinerNote { heading: Heading, seat: Seat?, text: Text }

data Version { group: Group, arrangement: Arrangement }

pub fn liner_notes(song: Song, earlier: Group, later: Group) -> List<LinerNote> {
  then = Version { group: earlier, arrangement: arrange(song, earlier) }
  now = Version { group: later, arrangement: arrange(song, later) }
  facts = facts_of(later, now.arrangement)
  changes = changes_between(facts_of(earlier, then.arrangement), facts)
  begun =
    changes.begun.flat_map(fact => now.explain(fact, then).map(text => note_on(fact.topic, text)))
  ended = changes.ended.flat_map(fact => {
    goes_on = facts.any(other => other.topic == fact.topic)
    now.explain_end(fact, goes_on).map(text => note_on(fact.topic, text))
  })

  (begun + ended).sorted_by(note => Int(note.heading))
}

// What's said beside the performance that follows a decision. If the passing years alone would have
// given the same performance, that comes first.
pub fn whats_changed(song: Song, earlier: Group, later: Group) -> List<LinerNote> {
  notes = liner_notes(song, earlier, later)
  if not sound_alike(song, Group { ..earlier, year: later.year }, later) { return notes }
  [LinerNote { heading: :song, seat: none, text: "Your decision leaves the song as it was." }]
    + notes
}

fn note_on(topic: Topic, text: Str) -> LinerNote {
  LinerNote { heading: heading_of(topic), seat: subject_of(topic), text }
}

fn heading_of(topic: Topic) -> Heading {
  match topic {
    :absent(_) | :leads(_) | :solos(_) | :strained(_, _) => :lineup
    :key(_) | :style(_) | :credit(_) | :aged(_) => :song
    :covers(_, _) | :idle(_) | :empty(_) => :parts
    :follows(_, _) | :holds_back(_, _) | :flourishes(_) => :feelings
  }
}

fn subject_of(topic: Topic) -> Seat? {
  match topic {
    :absent(seat) | :leads(seat) | :solos(seat) | :idle(seat) | :flourishes(seat) => seat
    :strained(seat, _) | :covers(seat, _) | :follows(seat, _) | :holds_back(seat, _) => seat
    :key(_) | :style(_) | :credit(_) | :aged(_) | :empty(_) => none
  }
}

fn Version.name(self, seat: Seat) -> Text { @group.name_of(seat) }

// A fact gets a note for each reason that lies behind it.
fn Version.explain(self, fact: Fact, then: Version) -> List<Text> {
  match fact.topic {
    :absent(seat) => [@explain_absence(seat)]
    :leads(seat) => [@explain_lead(seat)]
    :solos(seat) => ["{@name(seat)} steps forward for the bridge, as you promised."]
    :key(_) => [@explain_key(then)]
    :style(style) => [
      "It's played as {style.label}, at {style.beats_a_minute.to_fixed(0)} beats a minute.",
    ]
    :credit(_) => ["The label credits the song to {writers(@group)}."]
    :strained(seat, lost) => ["Overwork has cost {@name(seat)} {semitones(lost)} at the top."]
    :aged(lost) => ["Age has taken {semitones(lost)} off the top of every voice since 1962."]
    :covers(seat, part) => @explain_cover(seat, part, fact.lines)
    :empty(part) => @explain_gap(part, fact.lines)
    :idle(seat) => [
      "{@name(seat)} stands silent{extent(fact.lines)}, with no open part that {@group.singers[seat].they()} can and will sing.",
    ]
    :follows(seat, friend) => [
      "{@name(seat)} moves in close harmony with {@name(friend)}{extent(fact.lines)}. They've been friends since {@group.bond(seat, friend).since}.",
    ]
    :holds_back(seat, rival) => [
      "{@name(seat)} only hums behind {@name(rival)}{extent(fact.lines)}. They've been rivals since {@group.bond(seat, rival).since}.",
    ]
    :flourishes(seat) => {
      since = @group.singers[seat].ambition else panic("only the ambitious add runs")
      [
        "{@name(seat)} runs all over the long notes{extent(fact.lines)}, and has wanted the spotlight since {since}.",
      ]
    }
  }
}

pub fn writers(group: Group) -> Text {
  if group.credit is :sole(seat) { group.name_of(seat) } else { "all five" }
}

fn Version.explain_absence(self, seat: Seat) -> Text {
  singer = @group.singers[seat]
  grudge = if singer.slights.is_empty() {
    ""
  } else {
    ", and hasn't forgiven {listed(singer.slights)}"
  }

  absence = singer.absence else panic("that singer is still here")
  "{singer.name} {absence}{grudge}."
}

fn Version.explain_lead(self, seat: Seat) -> Text {
  place = extent(every_line.filter(line => @has_tune(seat, line)))
  if seat == @group.lead {
    return "{@name(seat)} sings the top line{place}, as you decided."
  }

  "{@name(seat)} takes up the top line for {@name(@group.lead)}{place}, {@qualification(seat, :lead)}."
}

fn Version.explain_key(self, then: Version) -> Text {
  (from, to) = (then.arrangement.tonic, @arrangement.tonic)
  if from == to { return "It's in {key_name(to)}." }
  move = "The tune moves {if to < from { "down" } else { "up" }} {semitones((to - from).abs())}"
  keys = if key_name(from) == key_name(to) {
    "still in {key_name(to)}"
  } else {
    "from {key_name(from)} to {key_name(to)}"
  }

  seat = @arrangement.lines[0].front?.seat else return "{move}, {keys}."
  range = @group.range(seat)
  is_shared = @arrangement.lines.any(sung => sung.front?.seat is some(other) and other != seat)
  "{move}, {keys}, to suit {@name(seat)}, whose top note is {pitch_name(range.high)}.{if is_shared { " The soloist has to reach it too." } else { "" }}"
}

fn Version.explain_cover(self, seat: Seat, part: Part, lines: [Int]) -> List<Text> {
  by_reason(lines.map(line => (line, @why_vacant(part, line)))).map((reason, sharing) => {
    "{@name(seat)} covers the {part.label}{partial_extent(sharing, lines)}, {@qualification(seat, part)}. {reason}."
  })
}

fn Version.explain_gap(self, part: Part, lines: [Int]) -> List<Text> {
  reasons = lines.map(line => (line, "{@why_vacant(part, line)}, and {@why_uncovered(part, line)}"))
  by_reason(reasons).map(
    (reason, sharing) => "The {part.label} is empty{partial_extent(sharing, lines)}. {reason}."
  )
}

fn Version.qualification(self, seat: Seat, part: Part) -> Text {
  match @group.feeling(seat, @group.owner(part)) {
    :friends => "out of friendship"
    :rivals => "out of sheer ambition"
    :civil => "having the range for it"
  }
}

// Says why a part's owner isn't singing it in this line.
fn Version.why_vacant(self, part: Part, line: Int) -> Text {
  owner = @group.owner(part)
  if not @group.is_present(owner) { return "{@name(owner)} is gone" }
  if not can_sing(@group, owner, part) { return "{@name(owner)} can no longer reach it" }
  other = @arrangement.lines[line].casting.parts[owner] else panic("an able owner is never idle")
  "{@name(owner)} has moved to the {other.label}"
}

fn Version.why_uncovered(self, part: Part, line: Int) -> Text {
  owner = @group.owner(part)
  parts = @arrangement.lines[line].casting.parts
  able = seats.filter(seat => seat != owner and can_sing(@group, seat, part))
  if able.is_empty() { return "nobody else has the notes" }
  refuser = able.first_where(
    seat => parts[seat] != :lead and not is_willing(@group, seat, part)
  ) else {
    return "{listed(able.map(seat => @name(seat)))} {if able.size == 1 { "is" } else { "are" }} needed elsewhere"
  }

  if @group.feeling(refuser, owner) == :rivals { return "{@name(refuser)} won't cover for a rival" }
  "{@name(refuser)} is too sore to do you a favor"
}

// Some facts end only by being replaced, or because their singer has gone, which has its own note.
// One that `goes_on` in other lines has to name those where it has stopped.
fn Version.explain_end(self, fact: Fact, goes_on: Bool) -> List<Text> {
  if subject_of(fact.topic) is some(seat) and not @group.is_present(seat) { return [] }
  lines = if goes_on { " in {named_lines(fact.lines)}" } else { "" }
  match fact.topic {
    :absent(seat) => ["{@name(seat)} is back."]
    :leads(seat) => {
      place = extent(every_line.filter(line => not @has_tune(seat, line)))
      ["{@name(seat)} steps back from the top line{place}."]
    }
    :solos(seat) => if @is_leading(seat) { [] } else { ["{@name(seat)} no longer has the bridge."] }
    :covers(seat, part) => ["{@name(seat)} no longer covers the {part.label}{lines}."]
    :empty(part) => ["The {part.label} is whole again{lines}."]
    :idle(seat) => ["{@name(seat)} has a part again{lines}."]
    :follows(seat, friend) => explain_stop(
      "{@name(seat)} no longer follows {@name(friend)}",
      fact.lines,
      goes_on,
      line => @why_not_following(seat, friend, line),
    )
    :holds_back(seat, rival) => explain_stop(
      "{@name(seat)} no longer hums behind {@name(rival)}",
      fact.lines,
      goes_on,
      line => @why_not_humming(seat, rival, line),
    )
    :flourishes(seat) => explain_stop(
      "{@name(seat)} leaves the long notes alone now",
      fact.lines,
      goes_on,
      line => @why_modest(seat, line),
    )
    :key(_) | :style(_) | :credit(_) | :strained(_, _) | :aged(_) => []
  }
}

fn Version.has_tune(self, seat: Seat, line: Int) -> Bool {
  @arrangement.lines[line].front?.seat == seat
}

fn Version.is_leading(self, seat: Seat) -> Bool { @has_tune(seat, 0) }

// `lines` is where something used to be heard. A cause that holds all through the song needs no
// lines named.
fn explain_stop(
  what: Str,
  lines: [Int],
  goes_on: Bool,
  cause_in: pure fn(Int) -> Text,
) -> List<Text> {
  by_reason(lines.map(line => (line, cause_in(line)))).map((cause, sharing) => {
    is_throughout = not goes_on and every_line.all(line => cause_in(line) == cause)
    if is_throughout { "{what}{cause}." } else { "In {named_lines(sharing)}, {what}{cause}." }
  })
}

// This and the next go through what manner.stet asks of a harmony or a hum. The causes that hold in
// every line come first, so that they get a single note.
fn Version.why_not_following(self, seat: Seat, friend: Seat, line: Int) -> Text {
  if not @group.is_present(friend) { return ", who's gone" }
  bond = @group.bond(seat, friend)
  if bond.feeling == :rivals { return ". They fell out over {bond.since}" }
  if bond.feeling == :civil { return ". They've been merely polite since {bond.since}" }
  if @why_not_backing(seat, friend, line) is some(cause) { return cause }
  (manners, singer) = (@arrangement.lines[line].manners, @group.singers[seat])
  if manners[friend] is :holding_back(rival) { return ", who's holding back from {@name(rival)}" }
  match manners[seat] {
    :holding_back(rival) => ", now that {singer.they()}'s holding back from {@name(rival)}"
    :following(other) => ", now that {singer.they()} follows {@name(other)}"
    :plain | :guiding => ", whose part is now below {singer.their()} own"
  }
}

fn Version.why_not_humming(self, seat: Seat, rival: Seat, line: Int) -> Text {
  if not @group.is_present(rival) { return ", who's gone" }
  bond = @group.bond(seat, rival)
  if bond.feeling != :rivals { return ". They've been at peace since {bond.since}" }
  if @why_not_backing(seat, rival, line) is some(cause) { return cause }
  sung = @arrangement.lines[line]
  if sung.casting.parts[rival] == sung.answer and sung.manners[seat] is :holding_back(other) {
    return ", now that {@group.singers[seat].they()}'s holding back from {@name(other)}"
  }

  ", who's out of the spotlight now"
}

// Says why `seat` can't be singing behind `other` in this line, whatever lies between them.
fn Version.why_not_backing(self, seat: Seat, other: Seat, line: Int) -> Text? {
  parts = @arrangement.lines[line].casting.parts
  if parts[seat] == :lead { return ", having the tune to carry" }
  if parts[seat] is none { return ", having no part to sing" }
  if parts[other] is none { ", who isn't singing" } else { none }
}

fn Version.why_modest(self, seat: Seat, line: Int) -> Text {
  (singer, sung) = (@group.singers[seat], @arrangement.lines[line])
  if not singer.is_ambitious() { return ", with nothing left to prove" }
  if sung.manners[seat] is :holding_back(rival) {
    return ", rather than decorate them for {singer.their()} rival {@name(rival)}"
  }

  if @has_tune(seat, line) { ", having the spotlight already" } else { ", having no part to sing" }
}
