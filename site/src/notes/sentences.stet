// Puts a fact and its causes into words. A function whose name ends in `_words` gives just a
// phrase, with no space or punctuation around it.
import ../arranging/casting { named_part }
import ../arranging/requests { does_favor }
import ../music/part { Part }
import ../music/pitch { key_name, pitch_name }
import ../people/group { Group, Seat }
import ./causes {
  Excuse, Move, Stop, Vacancy, why_empty, why_in_key, why_no_solo, why_silent, why_stopped,
  why_vacant,
}
import ./facts { Fact, Topic, by_reason }
import ./version { Version }
import ./wording { extent, every_line, listed, named_lines, partial_extent, semitones }

// A fact gets a note for each reason that lies behind it.
pub fn explain(now: Version, fact: Fact, then: Version) -> List<Text> {
  match fact.topic {
    :absent(seat) => [explain_absence(now, seat)]
    :leads(seat) => [explain_lead(now, seat)]
    :solos(seat) => ["{now.name(seat)} steps forward for the bridge, as you promised."]
    :key(_) => [explain_key(now, then.arrangement.tonic)]
    :style(style) => [
      "It's played as {style.label}, at {style.beats_a_minute.to_fixed(0)} beats a minute.",
    ]
    :credit(_) => ["The label credits the song to {writers(now.group)}."]
    :strained(seat, lost) => ["Overwork has cost {now.name(seat)} {semitones(lost)} at the top."]
    :aged(lost) => ["Age has taken {semitones(lost)} off the top of every voice since 1962."]
    :covers(seat, part) => explain_cover(now, seat, part, fact.lines)
    :kept_on(seat, part) => [
      "{now.name(seat)} keeps the {part.label}{extent(fact.lines)}, as you asked.",
    ]
    :empty(part) => explain_gap(now, part, fact.lines)
    :idle(seat) => explain_silence(now, seat, fact.lines)
    :follows(seat, friend) => [
      "{now.name(seat)} moves in close harmony with {now.name(friend)}{extent(fact.lines)}. They've been friends since {now.group.bond(seat, friend).since}.",
    ]
    :holds_back(seat, rival) => [
      "{now.name(seat)} only hums behind {now.name(rival)}{extent(fact.lines)}. They've been rivals since {now.group.bond(seat, rival).since}.",
    ]
    :flourishes(seat) => {
      since = now.group.singers[seat].ambition else panic("only the ambitious add runs")
      [
        "{now.name(seat)} runs all over the long notes{extent(fact.lines)}, and has wanted the spotlight since {since}.",
      ]
    }
  }
}

pub fn writers(group: Group) -> Text {
  if group.credit is :sole(seat) { group.name_of(seat) } else { "all five" }
}

fn explain_absence(now: Version, seat: Seat) -> Text {
  singer = now.group.singers[seat]
  absence = singer.absence else panic("that singer is still here")
  if singer.slights.is_empty() { return "{singer.name} {absence}." }
  "{singer.name} {absence}, and hasn't forgiven {listed(singer.slights)}."
}

fn explain_lead(now: Version, seat: Seat) -> Text {
  place = extent(every_line.filter(line => now.has_tune(seat, line)))
  if seat == now.group.lead {
    return "{now.name(seat)} sings the top line{place}, as you decided."
  }

  "{now.name(seat)} takes up the top line for {now.name(now.group.lead)}{place}, {motive_words(now, seat, :lead)}."
}

fn explain_key(now: Version, from: Int) -> Text {
  (to, cause) = (now.arrangement.tonic, why_in_key(now))
  tune = key_change_words(from, to)
  match cause {
    :asked => "{tune}, as you asked. They'd have sung it in {key_name(now.their_way.tonic)}."
    _ if from == to => "It's in {key_name(to)}."
    :for_lead(lead) => "{tune}, to suit {now.name(lead)}, whose top note is {top_note(now, lead)}."
    :for_lead_and_soloist(lead) => "{tune}, to suit {now.name(lead)}, whose top note is {top_note(now, lead)}. The soloist has to reach it too."
    :for_nobody => "{tune}."
  }
}

fn key_change_words(from: Int, to: Int) -> Text {
  if from == to { return "The tune stays in {key_name(to)}" }
  move = "The tune moves {if to < from { "down" } else { "up" }} {semitones((to - from).abs())}"
  if key_name(from) == key_name(to) {
    "{move}, still in {key_name(to)}"
  } else {
    "{move}, from {key_name(from)} to {key_name(to)}"
  }
}

fn top_note(now: Version, seat: Seat) -> Text { pitch_name(now.group.range(seat).high) }

fn explain_cover(now: Version, seat: Seat, part: Part, lines: [Int]) -> List<Text> {
  cover = "{now.name(seat)} covers the {part.label}"
  if named_part(now.group, seat) == part {
    request = "{cover}{extent(lines)}, as you asked."
    return [if does_favor(now.group, seat) { "{request} It cost you a favor." } else { request }]
  }

  causes = lines.map(line => {
    (line, (why_vacant(now, part, line), now.is_theirs(:covers(seat, part), line)))
  })

  by_reason(causes).map(((vacancy, is_theirs), sharing) => {
    note = "{cover}{partial_extent(sharing, lines)}, {motive_words(now, seat, part)}. {vacancy_words(now, part, vacancy)}."
    if is_theirs { note } else { "{note} That follows from your sound check." }
  })
}

fn explain_gap(now: Version, part: Part, lines: [Int]) -> List<Text> {
  by_reason(lines.map(line => (line, why_empty(now, part, line)))).map((cause, sharing) => {
    gap = "The {part.label} is empty{partial_extent(sharing, lines)}"
    match cause {
      :uncovered(vacancy, excuse) =>
        "{gap}. {vacancy_words(now, part, vacancy)}, and {excuse_words(now, excuse)}."
      :singer_moved(move) => {
        singer = now.group.singers[move.seat]
        "{gap}. That's your doing: {singer.name} would have sung it, but {giving_words(move)} {singer.them()} the {move.part.label}."
      }
    }
  })
}

fn explain_silence(now: Version, seat: Seat, lines: [Int]) -> List<Text> {
  they = now.group.singers[seat].they()
  by_reason(lines.map(line => (line, why_silent(now, seat, line)))).map((cause, sharing) => {
    silence = "{now.name(seat)} stands silent{partial_extent(sharing, lines)}"
    match cause {
      :no_open_part => "{silence}, with no open part that {they} can and will sing."
      :part_taken(move) => "{silence}. That's your doing: {they} would have sung the {move.part.label}, but {giving_words(move)} it to {now.name(move.seat)}."
    }
  })
}

fn giving_words(move: Move) -> Str {
  if move.is_named { "you gave" } else { "your sound check leaves" }
}

fn motive_words(now: Version, seat: Seat, part: Part) -> Text {
  match now.group.feeling(seat, now.group.owner(part)) {
    :friends => "out of friendship"
    :rivals => "out of sheer ambition"
    :civil => "having the range for it"
  }
}

fn vacancy_words(now: Version, part: Part, vacancy: Vacancy) -> Text {
  owner = now.name(now.group.owner(part))
  match vacancy {
    :gone => "{owner} is gone"
    :out_of_reach => "{owner} can no longer reach it"
    :moved(other) => "{owner} has moved to the {other.label}"
  }
}

fn excuse_words(now: Version, excuse: Excuse) -> Text {
  match excuse {
    :nobody_able => "nobody else has the notes"
    :needed_elsewhere([only]) => "{now.name(only)} is needed elsewhere"
    :needed_elsewhere(able) => "{listed(able.map(seat => now.name(seat)))} are needed elsewhere"
    :rivalry(seat) => "{now.name(seat)} won't cover for a rival"
    :sulking(seat) => "{now.name(seat)} is too sore to volunteer"
  }
}

// Some facts end only by being replaced, and get no note. One that `goes_on` in other lines has to
// name those where it has stopped.
pub fn explain_end(now: Version, fact: Fact, goes_on: Bool) -> List<Text> {
  match fact.topic {
    :absent(seat) => ["{now.name(seat)} is back."]
    :leads(seat) => {
      place = extent(every_line.filter(line => not now.has_tune(seat, line)))
      ["{now.name(seat)} steps back from the top line{place}."]
    }
    :solos(seat) => if now.is_leading(seat) { [] } else { [explain_lost_bridge(now, seat)] }
    :covers(_, _) | :empty(_) | :idle(_) | :follows(_, _) | :holds_back(_, _) | :flourishes(_) =>
      explain_stop(now, fact, goes_on)
    :key(_) | :style(_) | :credit(_) | :strained(_, _) | :aged(_) | :kept_on(_, _) => []
  }
}

// Another soloist needs no mention here, having a note of their own.
fn explain_lost_bridge(now: Version, seat: Seat) -> Text {
  loss = "{now.name(seat)} no longer has the bridge"
  match why_no_solo(now) {
    :taken_over => "{loss}."
    :not_promised => "{loss}. It's no longer promised to anyone."
    :offered_to_absent(other) => "{loss}. It was offered to {now.name(other)}, who's gone."
    :offered_to_lead(other) => "{loss}. It was offered to {now.name(other)}, who has the top line."
  }
}

// The fact's lines are where it used to be heard. A cause that holds all through the song needs no
// lines named.
fn explain_stop(now: Version, fact: Fact, goes_on: Bool) -> List<Text> {
  causes = every_line.map(line => why_stopped(now, fact.topic, line))
  by_reason(fact.lines.map(line => (line, causes[line]))).map((cause, sharing) => {
    is_throughout = not goes_on and causes.all(other => other == cause)
    with_cause(now, stop_words(now, fact.topic, if is_throughout { [] } else { sharing }), cause)
  })
}

// The start of a sentence, which names these lines if there are any.
fn stop_words(now: Version, topic: Topic, lines: [Int]) -> Text {
  what = match topic {
    :covers(seat, part) => "{now.name(seat)} no longer covers the {part.label}"
    :empty(part) => "The {part.label} is whole again"
    :idle(seat) => "{now.name(seat)} has a part again"
    :follows(seat, friend) => "{now.name(seat)} no longer follows {now.name(friend)}"
    :holds_back(seat, rival) => "{now.name(seat)} no longer hums behind {now.name(rival)}"
    :flourishes(seat) => "{now.name(seat)} leaves the long notes alone now"
    else => panic("that doesn't stop line by line")
  }

  if lines.is_empty() { return what }

  // The lines go first where the cause may be a clause about the last name, such as "who's gone".
  if topic is :follows(_, _) | :holds_back(_, _) | :flourishes(_) {
    "In {named_lines(lines)}, {what}"
  } else {
    "{what} in {named_lines(lines)}"
  }
}

// The end of a cover, a gap or a silence needs no cause, unless it's the player's doing.
fn with_cause(now: Version, what: Str, cause: Stop) -> Text {
  singers = now.group.singers
  match cause {
    :recast => "{what}."
    :sound_check => "{what}, because of your sound check."
    :other_gone => "{what}, who's gone."
    :other_silent => "{what}, who isn't singing."
    :other_holds_back(rival) => "{what}, who's holding back from {now.name(rival)}."
    :other_below(seat) => "{what}, whose part is now below {singers[seat].their()} own."
    :other_out_of_spotlight => "{what}, who's out of the spotlight now."
    :fell_out(since) => "{what}. They fell out over {since}."
    :cooled(since) => "{what}. They've been merely polite since {since}."
    :made_peace(since) => "{what}. They've been at peace since {since}."
    :has_tune => "{what}, having the tune to carry."
    :has_no_part => "{what}, having no part to sing."
    :holds_back(seat, rival) =>
      "{what}, now that {singers[seat].they()}'s holding back from {now.name(rival)}."
    :follows(seat, friend) => "{what}, now that {singers[seat].they()} follows {now.name(friend)}."
    :content => "{what}, with nothing left to prove."
    :snubs(seat, rival) =>
      "{what}, rather than decorate them for {singers[seat].their()} rival {now.name(rival)}."
    :has_spotlight => "{what}, having the spotlight already."
  }
}
