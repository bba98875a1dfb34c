// Holds each note's words up against the performance, one line of the song at a time. This lists
// all that could truly be said of a line, and leaves the choice among those to liner_notes.stet.
// It works out for itself what has changed, so that a slip in facts.stet can't hide a change.
import ../arranging/arrangement { SungLine, arrange }
import ../arranging/casting { can_sing }
import ../music/part { Part }
import ../music/song { Song, compose, line_names }
import ../people/group { Group, Seat, seats }
import ../people/helpers { quintet }
import ../story/playing { random_career }
import ./facts { Fact, Topic }
import ./liner_notes { liner_notes }
import ./wording { listed }

const whole_song: List<Int> = [0, 1, 2, 3, 4]

// A note as a reader takes it. One that names no lines speaks of them all, and one that says
// "everywhere but" denies the rest. `words` is what's left without the lines.
data Reading { text: Text, words: Text, lines: List<Int>, denies_rest: Bool = false }

fn reading_of(text: Str) -> Reading {
  named = whole_song.filter(line => text.contains("the {line_names[line]}"))
  if named.is_empty() { return Reading { text, words: text, lines: whole_song } }
  places = listed(named.map(line => "the {line_names[line]}"))
  if text.contains(" everywhere but ") {
    words = text.replace(" everywhere but {places}", "")
    lines = whole_song.filter(line => not named.has(line))
    return Reading { text, words, lines, denies_rest: true }
  }

  Reading {
    text,
    words: text.trim_prefix("In {places}, ").replace(" in {places}", ""),
    lines: named,
  }
}

// One line of a performance, and how it would have gone with no sound check.
data Heard { group: Group, sung: SungLine, unchecked: SungLine }

fn Heard.their_way(self) -> Heard {
  Heard { ..self, group: @group.their_way(), sung: @unchecked }
}

fn Heard.was_asked(self, seat: Seat, part: Part) -> Bool {
  @part(seat) == part
    and @group.sound_check.singer_of(part) == seat
    and @group.sound_check.part_of(seat) == part
}

// Whether a part, a gap or a silence in this line is the player's doing.
fn Heard.is_players(self, topic: Topic) -> Bool {
  if topic is :covers(seat, part) and @was_asked(seat, part) { return @has(topic) }
  topic is :covers(_, _) | :kept_on(_, _) | :empty(_) | :idle(_)
    and @has(topic)
    and not @their_way().has(topic)
}

// Each singer with a part that they wouldn't have had, and the words for how they came by it.
fn Heard.moves(self) -> List<(Seat, Part, Text)> {
  seats.filter_map(seat => {
    part = try @part(seat)
    if @their_way().part(seat) == part { return none }
    (seat, part, Text(if @was_asked(seat, part) { "you gave" } else { "your sound check leaves" }))
  })
}

// All the notes that would be true of something that's the player's doing.
fn Heard.true_blame(self, topic: Topic) -> List<Text> {
  match topic {
    :kept_on(seat, part) => ["{@name(seat)} keeps the {part.label}, as you asked."]
    :covers(seat, part) if @was_asked(seat, part) => {
      is_unwilling =
        @group.singers[seat].goodwill <= 1 or @group.feeling(seat, @group.owner(part)) == :rivals
      [
        "{@name(seat)} covers the {part.label}, as you asked.{if is_unwilling { " It cost you a favor." } else { "" }}",
      ]
    }
    :empty(part) => @moves()
      .filter(move => @their_way().part(move.0) == part)
      .map(((seat, other, how)) => {
        "The {part.label} is empty. That's your doing: {@name(seat)} would have sung it, but {how} {@group.singers[seat].them()} the {other.label}."
      })
    :idle(seat) => @moves()
      .filter(move => @their_way().part(seat) == move.1)
      .map(((other, part, how)) => {
        "{@name(seat)} stands silent. That's your doing: {@group.singers[seat].they()} would have sung the {part.label}, but {how} it to {@name(other)}."
      })
    else => @true_notes(topic).map(note => "{note} That follows from your sound check.")
  }
}

fn Heard.name(self, seat: Seat) -> Text { @group.name_of(seat) }

fn Heard.part(self, seat: Seat) -> Part? { @sung.casting.parts[seat] }

fn true_ones(options: [(Bool, Text)]) -> List<Text> {
  options.filter(option => option.0).map(option => option.1)
}

// All the notes that would be true of this line, about something that goes on in it.
fn Heard.true_notes(self, topic: Topic) -> List<Text> {
  match topic {
    :empty(part) if @sung.casting.is_vacant(part) => @vacancies(part).flat_map(vacancy => {
      @excuses(part).map(excuse => "The {part.label} is empty. {vacancy}, and {excuse}.")
    })
    :covers(seat, part) if @part(seat) == part => @vacancies(part).map(vacancy => {
      is_friend = @group.feeling(seat, @group.owner(part)) == :friends
      motive = if is_friend { "out of friendship" } else { "having the range for it" }
      "{@name(seat)} covers the {part.label}, {motive}. {vacancy}."
    })
    :idle(seat) if @part(seat) is none => [
      "{@name(seat)} stands silent, with no open part that {@group.singers[seat].they()} can and will sing.",
    ]
    :follows(seat, friend) if @sung.manners[seat] == :following(friend) => [
      "{@name(seat)} moves in close harmony with {@name(friend)}. They've been friends since {@group.bond(seat, friend).since}.",
    ]
    :holds_back(seat, rival) if @sung.manners[seat] == :holding_back(rival) => [
      "{@name(seat)} only hums behind {@name(rival)}. They've been rivals since {@group.bond(seat, rival).since}.",
    ]
    :flourishes(seat) if @sung.flourish_start[seat] is not none => [
      "{@name(seat)} runs all over the long notes, and has wanted the spotlight since {@group.singers[seat].ambition else "?"}.",
    ]
    else => []
  }
}

fn Heard.vacancies(self, part: Part) -> List<Text> {
  owner = @group.owner(part)
  (name, is_here) = (@name(owner), @group.is_present(owner))
  true_ones([
    (not is_here, "{name} is gone"),
    (is_here and not can_sing(@group, owner, part), "{name} can no longer reach it"),
  ])
    + Part.all
      .filter(other => @part(owner) == other)
      .map(other => { "{name} has moved to the {other.label}" })
}

fn Heard.excuses(self, part: Part) -> List<Text> {
  owner = @group.owner(part)
  able = seats.filter(seat => seat != owner and can_sing(@group, seat, part))
  if able.is_empty() { return ["nobody else has the notes"] }
  busy = "{listed(able.map(seat => @name(seat)))} {if able.size == 1 { "is" } else { "are" }}"
  true_ones([(able.all(seat => @part(seat) is not none), "{busy} needed elsewhere")])
    + able.filter(seat => @part(seat) != :lead).flat_map(seat => true_ones([
      (@group.feeling(seat, owner) == :rivals, "{@name(seat)} won't cover for a rival"),
      (@group.singers[seat].goodwill <= 1, "{@name(seat)} is too sore to volunteer"),
    ]))
}

// The same, about something that has stopped.
fn Heard.true_endings(self, topic: Topic) -> List<Text> {
  cause = if @their_way().has(topic) { ", because of your sound check" } else { "" }
  match topic {
    :empty(part) if not @sung.casting.is_vacant(part) => ["The {part.label} is whole again{cause}."]
    :covers(seat, part) if @part(seat) != part => [
      "{@name(seat)} no longer covers the {part.label}{cause}.",
    ]
    :idle(seat) if @part(seat) is not none => ["{@name(seat)} has a part again{cause}."]
    :follows(seat, friend) if @sung.manners[seat] != :following(friend) => @harmony_enders(
      seat, friend,
    ).map(why => "{@name(seat)} no longer follows {@name(friend)}{why}.")
    :holds_back(seat, rival) if @sung.manners[seat] != :holding_back(rival) => @hum_enders(
      seat, rival,
    ).map(why => "{@name(seat)} no longer hums behind {@name(rival)}{why}.")
    :flourishes(seat) if @sung.flourish_start[seat] is none =>
      @run_enders(seat).map(why => "{@name(seat)} leaves the long notes alone now{why}.")
    else => []
  }
}

// Each of these causes, and of those below, is enough by itself.
fn Heard.pair_enders(self, seat: Seat, other: Seat) -> List<Text> {
  true_ones([
    (not @group.is_present(other), ", who's gone"),
    (@group.is_present(other) and @part(other) is none, ", who isn't singing"),
    (@part(seat) == :lead, ", having the tune to carry"),
    (@part(seat) is none, ", having no part to sing"),
  ])
}

fn Heard.harmony_enders(self, seat: Seat, friend: Seat) -> List<Text> {
  (bond, singer) = (@group.bond(seat, friend), @group.singers[seat])
  @pair_enders(seat, friend)
    + true_ones([
      (bond.feeling == :rivals, ". They fell out over {bond.since}"),
      (bond.feeling == :civil, ". They've been merely polite since {bond.since}"),
      (@is_above(seat, friend), ", whose part is now below {singer.their()} own"),
    ])
    + seats.flat_map(other => true_ones([
      (@sung.manners[friend] == :holding_back(other), ", who's holding back from {@name(other)}"),
      (
        @sung.manners[seat] == :holding_back(other),
        ", now that {singer.they()}'s holding back from {@name(other)}",
      ),
      (
        @sung.manners[seat] == :following(other) and @is_above(other, friend),
        ", now that {singer.they()} follows {@name(other)}",
      ),
    ]))
}

fn Heard.is_above(self, seat: Seat, other: Seat) -> Bool {
  @part(seat) is some(upper) and @part(other) is some(lower) and Int(upper) < Int(lower)
}

fn Heard.hum_enders(self, seat: Seat, rival: Seat) -> List<Text> {
  bond = @group.bond(seat, rival)
  is_unlit = @part(rival) is some(part) and part != :lead and @sung.answer != part
  @pair_enders(seat, rival)
    + true_ones([
      (bond.feeling != :rivals, ". They've been at peace since {bond.since}"),
      (is_unlit, ", who's out of the spotlight now"),
    ])
    + seats
      .filter(other => @part(other) == :lead and @sung.manners[seat] == :holding_back(other))
      .map(other => ", now that {@group.singers[seat].they()}'s holding back from {@name(other)}")
}

fn Heard.run_enders(self, seat: Seat) -> List<Text> {
  singer = @group.singers[seat]
  true_ones([
    (not singer.is_ambitious(), ", with nothing left to prove"),
    (@part(seat) == :lead, ", having the spotlight already"),
    (@part(seat) is none, ", having no part to sing"),
  ])
    + seats
      .filter(rival => @sung.manners[seat] == :holding_back(rival))
      .map(rival => ", rather than decorate them for {singer.their()} rival {@name(rival)}")
}

// The changes in who sings what, or how, that are owed a note. Someone who has gone gets one note
// for all that went with them.
fn owed_topics(group: Group) -> List<Topic> {
  var topics = Part.all.map(part => Topic.empty(part))
  for seat in group.present() {
    topics += [:idle(seat), :flourishes(seat)]
    for part in Part.all { topics += [:covers(seat, part), :kept_on(seat, part)] }
    for other in seats { topics += [:follows(seat, other), :holds_back(seat, other)] }
  }

  topics
}

fn Heard.has(self, topic: Topic) -> Bool {
  match topic {
    :empty(part) => not @sung.casting.parts.has(part)
    :covers(seat, part) => @part(seat) == part and part != :lead and seat != @group.owner(part)
    :kept_on(seat, part) => @was_asked(seat, part) and seat == @group.owner(part)
    :idle(seat) => @group.is_present(seat) and @part(seat) is none
    :follows(seat, friend) => @sung.manners[seat] == :following(friend)
    :holds_back(seat, rival) => @sung.manners[seat] == :holding_back(rival)
    :flourishes(seat) => @sung.flourish_start[seat] is not none
    else => panic("that isn't about a line")
  }
}

fn performance(song: Song, group: Group) -> List<Heard> {
  (yours, theirs) = (arrange(song, group).lines, arrange(song, group.their_way()).lines)
  whole_song.map(line => Heard { group, sung: yours[line], unchecked: theirs[line] })
}

// Whether `notes` speak of each of a fact's lines once, name no others, and have no reason twice.
fn tell_exactly(notes: [Reading], fact: Fact) -> Bool {
  fact.lines.all(line => notes.count(note => note.lines.has(line)) == 1)
    and notes.all(note => note.lines == whole_song or note.lines.all(line => fact.lines.has(line)))
    and notes.all(note => not note.denies_rest or note.lines == fact.lines)
    and Set.of(notes.map(note => note.words)).size == notes.size
}

fn faults(song: Song, earlier: Group, later: Group) -> List<Text> {
  (then, now) = (performance(song, earlier), performance(song, later))

  // Something that's heard in a new line, or is the player's doing, is told wherever it's heard
  // now. Something that stops is told of the lines where it stops. Each comes with what could be
  // said of it, line by line.
  var owed = List<(Fact, List<List<Text>>)>()
  for topic in owed_topics(later) {
    heard = whole_song.filter(line => now[line].has(topic))
    stopped = whole_song.filter(line => then[line].has(topic) and not heard.has(line))
    if heard.any(line => not then[line].has(topic) or now[line].is_players(topic)) {
      truths = now.map(line => if line.is_players(topic) {
        line.true_blame(topic)
      } else {
        line.true_notes(topic)
      })

      owed.push((Fact { topic, lines: heard }, truths))
    }

    if not stopped.is_empty() and topic is not :kept_on(_, _) {
      owed.push((Fact { topic, lines: stopped }, now.map(line => line.true_endings(topic))))
    }
  }

  var doubted = liner_notes(song, earlier, later)
    .filter(note => note.heading is :parts | :feelings)
    .map(note => reading_of(note.text))
  var untold = List<Fact>()
  for (fact, truths) in owed {
    notes = doubted.filter(note => note.lines.all(line => truths[line].has(note.words)))
    doubted.retain(note => not notes.has(note))
    if not tell_exactly(notes, fact) { untold.push(fact) }
  }

  doubted.map(note => "Untrue, or not news: {note.text}") + untold.map(
    fact => "Not told line by line: {fact.topic.name} in lines {fact.lines.map(line => "{line}").join(" ")}"
  )
}

// The notes that give someone the tune in a line where they don't have it, or take it from them in
// one where they do.
fn misplaced_tunes(song: Song, earlier: Group, later: Group) -> List<Text> {
  fronts = arrange(song, later).lines.map(sung => sung.front?.seat)
  var misplaced = List<Text>()
  for note in liner_notes(song, earlier, later) {
    seat = note.seat else continue
    says = ["sings the top line", "takes up the top line", "steps forward"]
    denies = ["steps back", "no longer has the bridge"]
    has_tune = says.any(words => note.text.contains(words))
    if not has_tune and not denies.any(words => note.text.contains(words)) { continue }
    reading = reading_of(note.text)
    true_of = whole_song.filter(line => (fronts[line] == seat) == has_tune)
    is_true = reading.lines.all(line => true_of.has(line))
      and (not reading.denies_rest or reading.lines == true_of)
    if not is_true { misplaced.push(note.text) }
  }

  misplaced
}

// A soloist who's still there, and has lost the bridge, is owed a note. That has to give the cause,
// unless another soloist is heard in their place.
fn unexplained_bridge(song: Song, earlier: Group, later: Group) -> List<Text> {
  then = arrange(song, earlier).lines.map(sung => sung.front?.seat)
  now = arrange(song, later).lines.map(sung => sung.front?.seat)
  seat = then[2] else return []
  if then[0] == seat or now[2] == seat or not later.is_present(seat) { return [] }

  // The note on a new lead says that it's everywhere but the bridge.
  if now[0] == seat { return [] }
  causes = true_ones([
    (now[2] != now[0], ""),
    (later.soloist is none, " It's no longer promised to anyone."),
  ])
    + seats.filter(other => later.soloist == other).flat_map(other => true_ones([
      (not later.is_present(other), " It was offered to {later.name_of(other)}, who's gone."),
      (now[0] == other, " It was offered to {later.name_of(other)}, who has the top line."),
    ]))

  loss = "{later.name_of(seat)} no longer has the bridge."
  notes = liner_notes(song, earlier, later).map(note => note.text)
  if causes.any(cause => notes.has("{loss}{cause}")) { [] } else { [loss] }
}

test "every change is told, and each note is true of every line that it speaks of" {
  set_time_limit(120s)
  career = random_career(each(0..300), is_meddling: each(false, true))
  for count in 1..=11 {
    // The reunion is compared with the record, and the others with the performance before.
    earlier = career.group_after(if count == 11 { 1 } else { count - 1 })
    expect faults(career.song, earlier, career.group_after(count)) == []
    expect misplaced_tunes(career.song, earlier, career.group_after(count)) == []
    expect unexplained_bridge(career.song, earlier, career.group_after(count)) == []
  }
}

// A group's texts are all written by the game, and a random one could be read as a line's name.
fn in_plain_words(take group: Group) -> Group {
  for edit bond in group.bonds { bond.since = "school" }
  for seat, singer in quintet().singers {
    group.singers[seat].name = singer.name
    if group.singers[seat].is_ambitious() { group.singers[seat].ambition = "birth" }
  }

  group
}

test "that's so between any two groups, however unlikely" (
  seed: u16,
  earlier: Group,
  later: Group,
) {
  expect faults(compose(seed), in_plain_words(earlier), in_plain_words(later)) == []
  expect unexplained_bridge(compose(seed), earlier, later) == []
}
