// Explains each way in which one performance differs from an earlier one.
import ../arranging/arrangement { sound_alike }
import ../arranging/casting { can_sing, is_willing, named_part }
import ../arranging/requests { does_favor }
import ../music/part { Part }
import ../music/pitch { key_name, pitch_name }
import ../music/song { Song }
import ../people/group { Group, Seat, seats }
import ./causes { Stop, why_no_solo, why_stopped }
import ./facts { Fact, Topic, by_reason, changes_between, facts_of }
import ./version { Version }
import ./wording { extent, every_line, listed, named_lines, partial_extent, semitones }

pub table Heading | label: Str {
  lineup          | "Who's there"
  song            | "The song"
  parts           | "The parts"
  feelings        | "Listen for"
}

// `seat` is the singer whom it's mostly about.
pub data LinerNote { heading: Heading, seat: Seat?, text: Text }

pub fn liner_notes(song: Song, earlier: Group, later: Group) -> List<LinerNote> {
  (then, now) = (Version(song, earlier), Version(song, later))
  facts = facts_of(later, now.arrangement)
  changes = changes_between(facts_of(earlier, then.arrangement), facts)

  // What the player has done is told even if it was so before, since it's no longer the singers'
  // own.
  news = facts.filter(fact => changes.begun.has(fact) or is_players(now, fact))
  begun = news.flat_map(fact => explain(now, fact, then).map(text => note_on(fact.topic, text)))
  ended = changes.ended.flat_map(fact => {
    goes_on = facts.any(other => other.topic == fact.topic)
    explain_end(now, fact, goes_on).map(text => note_on(fact.topic, text))
  })

  (lapse_of(earlier) + begun + ended).sorted_by(note => Int(note.heading))
}

fn lapse_of(earlier: Group) -> List<LinerNote> {
  if earlier.sound_check.is_empty() { return [] }
  text = "Your sound check in {earlier.year} held for that performance alone."
  [LinerNote { heading: :song, seat: none, text }]
}

// What's said beside the performance that follows a decision. If the group as the scene opened
// would have given the same performance, sound checks aside, that comes first.
pub fn whats_changed(song: Song, earlier: Group, opening: Group, later: Group) -> List<LinerNote> {
  notes = liner_notes(song, earlier, later)
  if not sound_alike(song, opening, later.their_way()) { return notes }
  [LinerNote { heading: :song, seat: none, text: "Your decision leaves the song as it was." }]
    + notes
}

fn note_on(topic: Topic, text: Str) -> LinerNote {
  LinerNote { heading: heading_of(topic), seat: subject_of(topic), text }
}

fn heading_of(topic: Topic) -> Heading {
  match topic {
    :absent(_) | :leads(_) | :solos(_) | :strained(_, _) => :lineup
    :key(_) | :style(_) | :credit(_) | :aged(_) => :song
    :covers(_, _) | :kept_on(_, _) | :idle(_) | :empty(_) => :parts
    :follows(_, _) | :holds_back(_, _) | :flourishes(_) => :feelings
  }
}

fn subject_of(topic: Topic) -> Seat? {
  match topic {
    :absent(seat) | :leads(seat) | :solos(seat) | :idle(seat) | :flourishes(seat) => seat
    :strained(seat, _) | :covers(seat, _) | :follows(seat, _) | :holds_back(seat, _) => seat
    :kept_on(seat, _) => seat
    :key(_) | :style(_) | :credit(_) | :aged(_) | :empty(_) => none
  }
}

// Whether a key, a part, a gap or a silence is the player's doing, in any line.
fn is_players(now: Version, fact: Fact) -> Bool {
  match fact.topic {
    :key(tonic) => tonic != now.their_way.tonic
    :covers(seat, part) if named_part(now.group, seat) == part => true
    :covers(_, _) | :kept_on(_, _) | :empty(_) | :idle(_) =>
      fact.lines.any(line => not now.is_theirs(fact.topic, line))
    else => false
  }
}

// A fact gets a note for each reason that lies behind it.
fn explain(now: Version, fact: Fact, then: Version) -> List<Text> {
  match fact.topic {
    :absent(seat) => [explain_absence(now, seat)]
    :leads(seat) => [explain_lead(now, seat)]
    :solos(seat) => ["{now.name(seat)} steps forward for the bridge, as you promised."]
    :key(_) => [explain_key(now, then)]
    :style(style) => [
      "It's played as {style.label}, at {style.beats_a_minute.to_fixed(0)} beats a minute.",
    ]
    :credit(_) => ["The label credits the song to {writers(now.group)}."]
    :strained(seat, lost) => ["Overwork has cost {now.name(seat)} {semitones(lost)} at the top."]
    :aged(lost) => ["Age has taken {semitones(lost)} off the top of every voice since 1962."]
    :covers(seat, part) => explain_cover(now, seat, part, fact.lines)
    :kept_on(seat, part) => [
      "{now.name(seat)} keeps the {part.label}{extent(fact.lines)}, as you asked.",
    ]
    :empty(part) => explain_gap(now, part, fact.lines)
    :idle(seat) => explain_silence(now, seat, fact.lines)
    :follows(seat, friend) => [
      "{now.name(seat)} moves in close harmony with {now.name(friend)}{extent(fact.lines)}. They've been friends since {now.group.bond(seat, friend).since}.",
    ]
    :holds_back(seat, rival) => [
      "{now.name(seat)} only hums behind {now.name(rival)}{extent(fact.lines)}. They've been rivals since {now.group.bond(seat, rival).since}.",
    ]
    :flourishes(seat) => {
      since = now.group.singers[seat].ambition else panic("only the ambitious add runs")
      [
        "{now.name(seat)} runs all over the long notes{extent(fact.lines)}, and has wanted the spotlight since {since}.",
      ]
    }
  }
}

pub fn writers(group: Group) -> Text {
  if group.credit is :sole(seat) { group.name_of(seat) } else { "all five" }
}

fn explain_absence(now: Version, seat: Seat) -> Text {
  singer = now.group.singers[seat]
  grudge = if singer.slights.is_empty() {
    ""
  } else {
    ", and hasn't forgiven {listed(singer.slights)}"
  }

  absence = singer.absence else panic("that singer is still here")
  "{singer.name} {absence}{grudge}."
}

fn explain_lead(now: Version, seat: Seat) -> Text {
  place = extent(every_line.filter(line => now.has_tune(seat, line)))
  if seat == now.group.lead {
    return "{now.name(seat)} sings the top line{place}, as you decided."
  }

  "{now.name(seat)} takes up the top line for {now.name(now.group.lead)}{place}, {qualification(now, seat, :lead)}."
}

fn explain_key(now: Version, then: Version) -> Text {
  (from, to) = (then.arrangement.tonic, now.arrangement.tonic)
  is_asked = to != now.their_way.tonic
  request = "as you asked. They'd have sung it in {key_name(now.their_way.tonic)}."
  if from == to {
    return if is_asked {
      "The tune stays in {key_name(to)}, {request}"
    } else {
      "It's in {key_name(to)}."
    }
  }

  move = "The tune moves {if to < from { "down" } else { "up" }} {semitones((to - from).abs())}"
  keys = if key_name(from) == key_name(to) {
    "still in {key_name(to)}"
  } else {
    "from {key_name(from)} to {key_name(to)}"
  }

  if is_asked { return "{move}, {keys}, {request}" }
  seat = now.arrangement.lines[0].front?.seat else return "{move}, {keys}."
  range = now.group.range(seat)
  is_shared = now.arrangement.lines.any(sung => sung.front?.seat is some(other) and other != seat)
  "{move}, {keys}, to suit {now.name(seat)}, whose top note is {pitch_name(range.high)}.{if is_shared { " The soloist has to reach it too." } else { "" }}"
}

fn explain_cover(now: Version, seat: Seat, part: Part, lines: [Int]) -> List<Text> {
  if named_part(now.group, seat) == part {
    price = if does_favor(now.group, seat) { " It cost you a favor." } else { "" }
    return ["{now.name(seat)} covers the {part.label}{extent(lines)}, as you asked.{price}"]
  }

  reasons = lines.map(line => {
    blame = if now.is_theirs(:covers(seat, part), line) {
      ""
    } else {
      ". That follows from your sound check"
    }

    (line, "{why_vacant(now, part, line)}{blame}")
  })

  by_reason(reasons).map((reason, sharing) => {
    "{now.name(seat)} covers the {part.label}{partial_extent(sharing, lines)}, {qualification(now, seat, part)}. {reason}."
  })
}

fn explain_gap(now: Version, part: Part, lines: [Int]) -> List<Text> {
  by_reason(lines.map(line => (line, why_empty(now, part, line)))).map(
    (reason, sharing) => "The {part.label} is empty{partial_extent(sharing, lines)}. {reason}."
  )
}

fn why_empty(now: Version, part: Part, line: Int) -> Text {
  usual = now.their_way.lines[line].casting.singer_of(part)
    else return "{why_vacant(now, part, line)}, and {why_uncovered(now, part, line)}"

  other =
    now.arrangement.lines[line].casting.parts[usual] else panic("an idle singer would fill it")
  "That's your doing: {now.name(usual)} would have sung it, but {giving(now, usual)} {now.group.singers[usual].them()} the {other.label}"
}

fn explain_silence(now: Version, seat: Seat, lines: [Int]) -> List<Text> {
  by_reason(lines.map(line => (line, why_silent(now, seat, line)))).map(
    (reason, sharing) => "{now.name(seat)} stands silent{partial_extent(sharing, lines)}{reason}."
  )
}

fn why_silent(now: Version, seat: Seat, line: Int) -> Text {
  they = now.group.singers[seat].they()
  usual = now.their_way.lines[line].casting.parts[seat]
    else return ", with no open part that {they} can and will sing"

  other =
    now.arrangement.lines[line].casting.singer_of(usual) else panic("an idle singer would fill it")
  ". That's your doing: {they} would have sung the {usual.label}, but {giving(now, other)} it to {now.name(other)}"
}

// How a backing singer came by a part that they wouldn't have had.
fn giving(now: Version, seat: Seat) -> Str {
  if named_part(now.group, seat) is none { "your sound check leaves" } else { "you gave" }
}

fn qualification(now: Version, seat: Seat, part: Part) -> Text {
  match now.group.feeling(seat, now.group.owner(part)) {
    :friends => "out of friendship"
    :rivals => "out of sheer ambition"
    :civil => "having the range for it"
  }
}

// Says why a part's owner isn't singing it in this line.
fn why_vacant(now: Version, part: Part, line: Int) -> Text {
  owner = now.group.owner(part)
  if not now.group.is_present(owner) { return "{now.name(owner)} is gone" }
  if not can_sing(now.group, owner, part) { return "{now.name(owner)} can no longer reach it" }
  other = now.arrangement.lines[line].casting.parts[owner] else panic("an able owner is never idle")
  "{now.name(owner)} has moved to the {other.label}"
}

fn why_uncovered(now: Version, part: Part, line: Int) -> Text {
  owner = now.group.owner(part)
  parts = now.arrangement.lines[line].casting.parts
  able = seats.filter(seat => seat != owner and can_sing(now.group, seat, part))
  if able.is_empty() { return "nobody else has the notes" }
  refuser = able.first_where(
    seat => parts[seat] != :lead and not is_willing(now.group, seat, part)
  ) else {
    return "{listed(able.map(seat => now.name(seat)))} {if able.size == 1 { "is" } else { "are" }} needed elsewhere"
  }

  if now.group.feeling(refuser, owner) == :rivals {
    return "{now.name(refuser)} won't cover for a rival"
  }

  "{now.name(refuser)} is too sore to volunteer"
}

// Some facts end only by being replaced, or because their singer has gone, which has its own note.
// One that `goes_on` in other lines has to name those where it has stopped.
fn explain_end(now: Version, fact: Fact, goes_on: Bool) -> List<Text> {
  if subject_of(fact.topic) is some(seat) and not now.group.is_present(seat) { return [] }
  match fact.topic {
    :absent(seat) => ["{now.name(seat)} is back."]
    :leads(seat) => {
      place = extent(every_line.filter(line => not now.has_tune(seat, line)))
      ["{now.name(seat)} steps back from the top line{place}."]
    }
    :solos(seat) => if now.is_leading(seat) { [] } else { [explain_lost_bridge(now, seat)] }
    :covers(_, _) | :empty(_) | :idle(_) | :follows(_, _) | :holds_back(_, _) | :flourishes(_) =>
      explain_stop(now, fact, goes_on)
    :key(_) | :style(_) | :credit(_) | :strained(_, _) | :aged(_) | :kept_on(_, _) => []
  }
}

// Another soloist needs no mention here, having a note of their own.
fn explain_lost_bridge(now: Version, seat: Seat) -> Text {
  loss = "{now.name(seat)} no longer has the bridge"
  match why_no_solo(now) {
    :taken_over => "{loss}."
    :not_promised => "{loss}. It's no longer promised to anyone."
    :offered_to_absent(other) => "{loss}. It was offered to {now.name(other)}, who's gone."
    :offered_to_lead(other) => "{loss}. It was offered to {now.name(other)}, who has the top line."
  }
}

// The fact's lines are where it used to be heard. A cause that holds all through the song needs no
// lines named.
fn explain_stop(now: Version, fact: Fact, goes_on: Bool) -> List<Text> {
  causes = every_line.map(line => why_stopped(now, fact.topic, line))
  by_reason(fact.lines.map(line => (line, causes[line]))).map((cause, sharing) => {
    is_throughout = not goes_on and causes.all(other => other == cause)
    with_cause(now, what_stopped(now, fact.topic, if is_throughout { [] } else { sharing }), cause)
  })
}

// The start of a sentence, which names these lines if there are any.
fn what_stopped(now: Version, topic: Topic, lines: [Int]) -> Text {
  what = match topic {
    :covers(seat, part) => "{now.name(seat)} no longer covers the {part.label}"
    :empty(part) => "The {part.label} is whole again"
    :idle(seat) => "{now.name(seat)} has a part again"
    :follows(seat, friend) => "{now.name(seat)} no longer follows {now.name(friend)}"
    :holds_back(seat, rival) => "{now.name(seat)} no longer hums behind {now.name(rival)}"
    :flourishes(seat) => "{now.name(seat)} leaves the long notes alone now"
    else => panic("that doesn't stop line by line")
  }

  if lines.is_empty() { return what }

  // The lines go first where the cause may be a clause about the last name, such as "who's gone".
  if topic is :follows(_, _) | :holds_back(_, _) | :flourishes(_) {
    "In {named_lines(lines)}, {what}"
  } else {
    "{what} in {named_lines(lines)}"
  }
}

// The end of a cover, a gap or a silence needs no cause, unless it's the player's doing.
fn with_cause(now: Version, what: Str, cause: Stop) -> Text {
  singers = now.group.singers
  match cause {
    :recast => "{what}."
    :sound_check => "{what}, because of your sound check."
    :other_gone => "{what}, who's gone."
    :other_silent => "{what}, who isn't singing."
    :other_holds_back(rival) => "{what}, who's holding back from {now.name(rival)}."
    :other_below(seat) => "{what}, whose part is now below {singers[seat].their()} own."
    :other_out_of_spotlight => "{what}, who's out of the spotlight now."
    :fell_out(since) => "{what}. They fell out over {since}."
    :cooled(since) => "{what}. They've been merely polite since {since}."
    :made_peace(since) => "{what}. They've been at peace since {since}."
    :has_tune => "{what}, having the tune to carry."
    :has_no_part => "{what}, having no part to sing."
    :holds_back(seat, rival) =>
      "{what}, now that {singers[seat].they()}'s holding back from {now.name(rival)}."
    :follows(seat, friend) => "{what}, now that {singers[seat].they()} follows {now.name(friend)}."
    :content => "{what}, with nothing left to prove."
    :snubs(seat, rival) =>
      "{what}, rather than decorate them for {singers[seat].their()} rival {now.name(rival)}."
    :has_spotlight => "{what}, having the spotlight already."
  }
}
