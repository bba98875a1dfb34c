// Explains each way in which one performance differs from an earlier one.
import ../arranging/arrangement { Arrangement, arrange, sound_alike }
import ../arranging/casting { can_sing, is_willing, named_part }
import ../arranging/requests { does_favor }
import ../music/part { Part }
import ../music/pitch { key_name, pitch_name }
import ../music/song { Song }
import ../people/group { Group, Seat, seats }
import ./facts { Fact, Topic, by_reason, changes_between, facts_of, topics_of_line }
import ./wording { extent, every_line, listed, named_lines, partial_extent, semitones }

pub table Heading | label: Str {
  lineup          | "Who's there"
  song            | "The song"
  parts           | "The parts"
  feelings        | "Listen for"
}

// `seat` is the singer whom it's mostly about.
pub data LinerNote { heading: Heading, seat: Seat?, text: Text }

// `their_way` is what would have been sung with no sound check.
data Version { group: Group, arrangement: Arrangement, their_way: Arrangement }

fn Version.new(song: Song, group: Group) -> Version {
  arrangement = arrange(song, group)
  their_way = if group.sound_check.is_empty() {
    copy arrangement
  } else {
    arrange(song, group.their_way())
  }

  Version { group, arrangement, their_way }
}

pub fn liner_notes(song: Song, earlier: Group, later: Group) -> List<LinerNote> {
  (then, now) = (Version(song, earlier), Version(song, later))
  facts = facts_of(later, now.arrangement)
  changes = changes_between(facts_of(earlier, then.arrangement), facts)

  // What the player has done is told even if it was so before, since it's no longer the singers'
  // own.
  news = facts.filter(fact => changes.begun.has(fact) or now.is_players(fact))
  begun = news.flat_map(fact => now.explain(fact, then).map(text => note_on(fact.topic, text)))
  ended = changes.ended.flat_map(fact => {
    goes_on = facts.any(other => other.topic == fact.topic)
    now.explain_end(fact, goes_on).map(text => note_on(fact.topic, text))
  })

  (lapse_of(earlier) + begun + ended).sorted_by(note => Int(note.heading))
}

fn lapse_of(earlier: Group) -> List<LinerNote> {
  if earlier.sound_check.is_empty() { return [] }
  text = "Your sound check in {earlier.year} held for that performance alone."
  [LinerNote { heading: :song, seat: none, text }]
}

// What's said beside the performance that follows a decision. If the group as the scene opened
// would have given the same performance, sound checks aside, that comes first.
pub fn whats_changed(song: Song, earlier: Group, opening: Group, later: Group) -> List<LinerNote> {
  notes = liner_notes(song, earlier, later)
  if not sound_alike(song, opening, later.their_way()) { return notes }
  [LinerNote { heading: :song, seat: none, text: "Your decision leaves the song as it was." }]
    + notes
}

fn note_on(topic: Topic, text: Str) -> LinerNote {
  LinerNote { heading: heading_of(topic), seat: subject_of(topic), text }
}

fn heading_of(topic: Topic) -> Heading {
  match topic {
    :absent(_) | :leads(_) | :solos(_) | :strained(_, _) => :lineup
    :key(_) | :style(_) | :credit(_) | :aged(_) => :song
    :covers(_, _) | :kept_on(_, _) | :idle(_) | :empty(_) => :parts
    :follows(_, _) | :holds_back(_, _) | :flourishes(_) => :feelings
  }
}

fn subject_of(topic: Topic) -> Seat? {
  match topic {
    :absent(seat) | :leads(seat) | :solos(seat) | :idle(seat) | :flourishes(seat) => seat
    :strained(seat, _) | :covers(seat, _) | :follows(seat, _) | :holds_back(seat, _) => seat
    :kept_on(seat, _) => seat
    :key(_) | :style(_) | :credit(_) | :aged(_) | :empty(_) => none
  }
}

fn Version.name(self, seat: Seat) -> Text { @group.name_of(seat) }

// Whether this would have been so in this line with no sound check.
fn Version.is_theirs(self, topic: Topic, line: Int) -> Bool {
  topics_of_line(@group.their_way(), @their_way.lines[line]).has(topic)
}

// Whether a key, a part, a gap or a silence is the player's doing, in any line.
fn Version.is_players(self, fact: Fact) -> Bool {
  match fact.topic {
    :key(tonic) => tonic != @their_way.tonic
    :covers(seat, part) if named_part(@group, seat) == part => true
    :covers(_, _) | :kept_on(_, _) | :empty(_) | :idle(_) =>
      fact.lines.any(line => not @is_theirs(fact.topic, line))
    else => false
  }
}

// A fact gets a note for each reason that lies behind it.
fn Version.explain(self, fact: Fact, then: Version) -> List<Text> {
  match fact.topic {
    :absent(seat) => [@explain_absence(seat)]
    :leads(seat) => [@explain_lead(seat)]
    :solos(seat) => ["{@name(seat)} steps forward for the bridge, as you promised."]
    :key(_) => [@explain_key(then)]
    :style(style) => [
      "It's played as {style.label}, at {style.beats_a_minute.to_fixed(0)} beats a minute.",
    ]
    :credit(_) => ["The label credits the song to {writers(@group)}."]
    :strained(seat, lost) => ["Overwork has cost {@name(seat)} {semitones(lost)} at the top."]
    :aged(lost) => ["Age has taken {semitones(lost)} off the top of every voice since 1962."]
    :covers(seat, part) => @explain_cover(seat, part, fact.lines)
    :kept_on(seat, part) => [
      "{@name(seat)} keeps the {part.label}{extent(fact.lines)}, as you asked.",
    ]
    :empty(part) => @explain_gap(part, fact.lines)
    :idle(seat) => @explain_silence(seat, fact.lines)
    :follows(seat, friend) => [
      "{@name(seat)} moves in close harmony with {@name(friend)}{extent(fact.lines)}. They've been friends since {@group.bond(seat, friend).since}.",
    ]
    :holds_back(seat, rival) => [
      "{@name(seat)} only hums behind {@name(rival)}{extent(fact.lines)}. They've been rivals since {@group.bond(seat, rival).since}.",
    ]
    :flourishes(seat) => {
      since = @group.singers[seat].ambition else panic("only the ambitious add runs")
      [
        "{@name(seat)} runs all over the long notes{extent(fact.lines)}, and has wanted the spotlight since {since}.",
      ]
    }
  }
}

pub fn writers(group: Group) -> Text {
  if group.credit is :sole(seat) { group.name_of(seat) } else { "all five" }
}

fn Version.explain_absence(self, seat: Seat) -> Text {
  singer = @group.singers[seat]
  grudge = if singer.slights.is_empty() {
    ""
  } else {
    ", and hasn't forgiven {listed(singer.slights)}"
  }

  absence = singer.absence else panic("that singer is still here")
  "{singer.name} {absence}{grudge}."
}

fn Version.explain_lead(self, seat: Seat) -> Text {
  place = extent(every_line.filter(line => @has_tune(seat, line)))
  if seat == @group.lead {
    return "{@name(seat)} sings the top line{place}, as you decided."
  }

  "{@name(seat)} takes up the top line for {@name(@group.lead)}{place}, {@qualification(seat, :lead)}."
}

fn Version.explain_key(self, then: Version) -> Text {
  (from, to) = (then.arrangement.tonic, @arrangement.tonic)
  is_asked = to != @their_way.tonic
  request = "as you asked. They'd have sung it in {key_name(@their_way.tonic)}."
  if from == to {
    return if is_asked {
      "The tune stays in {key_name(to)}, {request}"
    } else {
      "It's in {key_name(to)}."
    }
  }

  move = "The tune moves {if to < from { "down" } else { "up" }} {semitones((to - from).abs())}"
  keys = if key_name(from) == key_name(to) {
    "still in {key_name(to)}"
  } else {
    "from {key_name(from)} to {key_name(to)}"
  }

  if is_asked { return "{move}, {keys}, {request}" }
  seat = @arrangement.lines[0].front?.seat else return "{move}, {keys}."
  range = @group.range(seat)
  is_shared = @arrangement.lines.any(sung => sung.front?.seat is some(other) and other != seat)
  "{move}, {keys}, to suit {@name(seat)}, whose top note is {pitch_name(range.high)}.{if is_shared { " The soloist has to reach it too." } else { "" }}"
}

fn Version.explain_cover(self, seat: Seat, part: Part, lines: [Int]) -> List<Text> {
  if named_part(@group, seat) == part {
    price = if does_favor(@group, seat) { " It cost you a favor." } else { "" }
    return ["{@name(seat)} covers the {part.label}{extent(lines)}, as you asked.{price}"]
  }

  reasons = lines.map(line => {
    blame = if @is_theirs(:covers(seat, part), line) {
      ""
    } else {
      ". That follows from your sound check"
    }

    (line, "{@why_vacant(part, line)}{blame}")
  })

  by_reason(reasons).map((reason, sharing) => {
    "{@name(seat)} covers the {part.label}{partial_extent(sharing, lines)}, {@qualification(seat, part)}. {reason}."
  })
}

fn Version.explain_gap(self, part: Part, lines: [Int]) -> List<Text> {
  by_reason(lines.map(line => (line, @why_empty(part, line)))).map(
    (reason, sharing) => "The {part.label} is empty{partial_extent(sharing, lines)}. {reason}."
  )
}

fn Version.why_empty(self, part: Part, line: Int) -> Text {
  usual = @their_way.lines[line].casting.singer_of(part)
    else return "{@why_vacant(part, line)}, and {@why_uncovered(part, line)}"

  other = @arrangement.lines[line].casting.parts[usual] else panic("an idle singer would fill it")
  "That's your doing: {@name(usual)} would have sung it, but {@giving(usual)} {@group.singers[usual].them()} the {other.label}"
}

fn Version.explain_silence(self, seat: Seat, lines: [Int]) -> List<Text> {
  by_reason(lines.map(line => (line, @why_silent(seat, line)))).map(
    (reason, sharing) => "{@name(seat)} stands silent{partial_extent(sharing, lines)}{reason}."
  )
}

fn Version.why_silent(self, seat: Seat, line: Int) -> Text {
  they = @group.singers[seat].they()
  usual = @their_way.lines[line].casting.parts[seat]
    else return ", with no open part that {they} can and will sing"

  other =
    @arrangement.lines[line].casting.singer_of(usual) else panic("an idle singer would fill it")
  ". That's your doing: {they} would have sung the {usual.label}, but {@giving(other)} it to {@name(other)}"
}

// How a backing singer came by a part that they wouldn't have had.
fn Version.giving(self, seat: Seat) -> Str {
  if named_part(@group, seat) is none { "your sound check leaves" } else { "you gave" }
}

fn Version.qualification(self, seat: Seat, part: Part) -> Text {
  match @group.feeling(seat, @group.owner(part)) {
    :friends => "out of friendship"
    :rivals => "out of sheer ambition"
    :civil => "having the range for it"
  }
}

// Says why a part's owner isn't singing it in this line.
fn Version.why_vacant(self, part: Part, line: Int) -> Text {
  owner = @group.owner(part)
  if not @group.is_present(owner) { return "{@name(owner)} is gone" }
  if not can_sing(@group, owner, part) { return "{@name(owner)} can no longer reach it" }
  other = @arrangement.lines[line].casting.parts[owner] else panic("an able owner is never idle")
  "{@name(owner)} has moved to the {other.label}"
}

fn Version.why_uncovered(self, part: Part, line: Int) -> Text {
  owner = @group.owner(part)
  parts = @arrangement.lines[line].casting.parts
  able = seats.filter(seat => seat != owner and can_sing(@group, seat, part))
  if able.is_empty() { return "nobody else has the notes" }
  refuser = able.first_where(
    seat => parts[seat] != :lead and not is_willing(@group, seat, part)
  ) else {
    return "{listed(able.map(seat => @name(seat)))} {if able.size == 1 { "is" } else { "are" }} needed elsewhere"
  }

  if @group.feeling(refuser, owner) == :rivals { return "{@name(refuser)} won't cover for a rival" }
  "{@name(refuser)} is too sore to volunteer"
}

// Some facts end only by being replaced, or because their singer has gone, which has its own note.
// One that `goes_on` in other lines has to name those where it has stopped.
fn Version.explain_end(self, fact: Fact, goes_on: Bool) -> List<Text> {
  if subject_of(fact.topic) is some(seat) and not @group.is_present(seat) { return [] }
  match fact.topic {
    :absent(seat) => ["{@name(seat)} is back."]
    :leads(seat) => {
      place = extent(every_line.filter(line => not @has_tune(seat, line)))
      ["{@name(seat)} steps back from the top line{place}."]
    }
    :solos(seat) => if @is_leading(seat) {
      []
    } else {
      ["{@name(seat)} no longer has the bridge.{@why_no_solo()}"]
    }
    :covers(seat, part) =>
      @explain_recasting("{@name(seat)} no longer covers the {part.label}", fact, goes_on)
    :empty(part) => @explain_recasting("The {part.label} is whole again", fact, goes_on)
    :idle(seat) => @explain_recasting("{@name(seat)} has a part again", fact, goes_on)
    :follows(seat, friend) => explain_stop(
      "{@name(seat)} no longer follows {@name(friend)}",
      fact.lines,
      goes_on,
      line => @why_not_following(seat, friend, line),
    )
    :holds_back(seat, rival) => explain_stop(
      "{@name(seat)} no longer hums behind {@name(rival)}",
      fact.lines,
      goes_on,
      line => @why_not_humming(seat, rival, line),
    )
    :flourishes(seat) => explain_stop(
      "{@name(seat)} leaves the long notes alone now",
      fact.lines,
      goes_on,
      line => @why_modest(seat, line),
    )
    :key(_) | :style(_) | :credit(_) | :strained(_, _) | :aged(_) | :kept_on(_, _) => []
  }
}

// Another soloist needs no mention here, having a note of their own.
fn Version.why_no_solo(self) -> Text {
  other = @group.soloist else return " It's no longer promised to anyone."
  offer = " It was offered to {@name(other)}"
  if not @group.is_present(other) { return "{offer}, who's gone." }
  if @is_leading(other) { "{offer}, who has the top line." } else { "" }
}

// The end of a cover, a gap or a silence needs no cause, unless it's the player's doing.
fn Version.explain_recasting(self, what: Str, fact: Fact, goes_on: Bool) -> List<Text> {
  causes = every_line.map(line => if @is_theirs(fact.topic, line) {
    Text(", because of your sound check")
  } else {
    ""
  })

  by_reason(fact.lines.map(line => (line, causes[line]))).map((cause, sharing) => {
    is_throughout = not goes_on and causes.all(other => other == cause)
    "{what}{if is_throughout { "" } else { " in {named_lines(sharing)}" }}{cause}."
  })
}

fn Version.has_tune(self, seat: Seat, line: Int) -> Bool {
  @arrangement.lines[line].front?.seat == seat
}

fn Version.is_leading(self, seat: Seat) -> Bool { @has_tune(seat, 0) }

// `lines` is where something used to be heard. A cause that holds all through the song needs no
// lines named.
fn explain_stop(
  what: Str,
  lines: [Int],
  goes_on: Bool,
  cause_in: pure fn(Int) -> Text,
) -> List<Text> {
  by_reason(lines.map(line => (line, cause_in(line)))).map((cause, sharing) => {
    is_throughout = not goes_on and every_line.all(line => cause_in(line) == cause)
    if is_throughout { "{what}{cause}." } else { "In {named_lines(sharing)}, {what}{cause}." }
  })
}

// This and the next go through what manner.stet asks of a harmony or a hum. The causes that hold in
// every line come first, so that they get a single note.
fn Version.why_not_following(self, seat: Seat, friend: Seat, line: Int) -> Text {
  if not @group.is_present(friend) { return ", who's gone" }
  bond = @group.bond(seat, friend)
  if bond.feeling == :rivals { return ". They fell out over {bond.since}" }
  if bond.feeling == :civil { return ". They've been merely polite since {bond.since}" }
  if @why_not_backing(seat, friend, line) is some(cause) { return cause }
  (manners, singer) = (@arrangement.lines[line].manners, @group.singers[seat])
  if manners[friend] is :holding_back(rival) { return ", who's holding back from {@name(rival)}" }
  match manners[seat] {
    :holding_back(rival) => ", now that {singer.they()}'s holding back from {@name(rival)}"
    :following(other) => ", now that {singer.they()} follows {@name(other)}"
    :plain | :guiding => ", whose part is now below {singer.their()} own"
  }
}

fn Version.why_not_humming(self, seat: Seat, rival: Seat, line: Int) -> Text {
  if not @group.is_present(rival) { return ", who's gone" }
  bond = @group.bond(seat, rival)
  if bond.feeling != :rivals { return ". They've been at peace since {bond.since}" }
  if @why_not_backing(seat, rival, line) is some(cause) { return cause }
  sung = @arrangement.lines[line]
  if sung.casting.parts[rival] == sung.answer and sung.manners[seat] is :holding_back(other) {
    return ", now that {@group.singers[seat].they()}'s holding back from {@name(other)}"
  }

  ", who's out of the spotlight now"
}

// Says why `seat` can't be singing behind `other` in this line, whatever lies between them.
fn Version.why_not_backing(self, seat: Seat, other: Seat, line: Int) -> Text? {
  parts = @arrangement.lines[line].casting.parts
  if parts[seat] == :lead { return ", having the tune to carry" }
  if parts[seat] is none { return ", having no part to sing" }
  if parts[other] is none { ", who isn't singing" } else { none }
}

fn Version.why_modest(self, seat: Seat, line: Int) -> Text {
  (singer, sung) = (@group.singers[seat], @arrangement.lines[line])
  if not singer.is_ambitious() { return ", with nothing left to prove" }
  if sung.manners[seat] is :holding_back(rival) {
    return ", rather than decorate them for {singer.their()} rival {@name(rival)}"
  }

  if @has_tune(seat, line) { ", having the spotlight already" } else { ", having no part to sing" }
}
