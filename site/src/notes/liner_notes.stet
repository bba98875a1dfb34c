// Chooses what's news in one performance, compared with an earlier one. facts.stet finds what has
// changed, causes.stet finds why, and sentences.stet has the words.
import ../arranging/arrangement { sound_alike }
import ../arranging/casting { named_part }
import ../music/song { Song }
import ../people/group { Group, Seat }
import ./facts { Fact, Topic, changes_between, facts_of }
import ./sentences { explain, explain_end }
import ./version { Version }

pub table Heading | label: Str {
  lineup          | "Who's there"
  song            | "The song"
  parts           | "The parts"
  feelings        | "Listen for"
}

// `seat` is the singer whom it's mostly about.
pub data LinerNote { heading: Heading, seat: Seat?, text: Text }

pub fn liner_notes(song: Song, earlier: Group, later: Group) -> List<LinerNote> {
  (then, now) = (Version(song, earlier), Version(song, later))
  facts = facts_of(later, now.arrangement)
  changes = changes_between(facts_of(earlier, then.arrangement), facts)

  // What the player has done is told even if it was so before, since it's no longer the singers'
  // own.
  news = facts.filter(fact => changes.begun.has(fact) or is_players(now, fact))
  begun = news.flat_map(fact => explain(now, fact, then).map(text => note_on(fact.topic, text)))
  ended = changes.ended.flat_map(fact => {
    // Someone who has gone gets one note, for all that went with them.
    if subject_of(fact.topic) is some(seat) and not later.is_present(seat) { return [] }
    goes_on = facts.any(other => other.topic == fact.topic)
    explain_end(now, fact, goes_on).map(text => note_on(fact.topic, text))
  })

  (lapse_of(earlier) + begun + ended).sorted_by(note => Int(note.heading))
}

fn lapse_of(earlier: Group) -> List<LinerNote> {
  if earlier.sound_check.is_empty() { return [] }
  text = "Your sound check in {earlier.year} held for that performance alone."
  [LinerNote { heading: :song, seat: none, text }]
}

// What's said beside the performance that follows a decision. If the group as the scene opened
// would have given the same performance, sound checks aside, that comes first.
pub fn whats_changed(song: Song, earlier: Group, opening: Group, later: Group) -> List<LinerNote> {
  notes = liner_notes(song, earlier, later)
  if not sound_alike(song, opening, later.their_way()) { return notes }
  [LinerNote { heading: :song, seat: none, text: "Your decision leaves the song as it was." }]
    + notes
}

fn note_on(topic: Topic, text: Str) -> LinerNote {
  LinerNote { heading: heading_of(topic), seat: subject_of(topic), text }
}

fn heading_of(topic: Topic) -> Heading {
  match topic {
    :absent(_) | :leads(_) | :solos(_) | :strained(_, _) => :lineup
    :key(_) | :style(_) | :credit(_) | :aged(_) => :song
    :covers(_, _) | :kept_on(_, _) | :idle(_) | :empty(_) => :parts
    :follows(_, _) | :holds_back(_, _) | :flourishes(_) => :feelings
  }
}

fn subject_of(topic: Topic) -> Seat? {
  match topic {
    :absent(seat) | :leads(seat) | :solos(seat) | :idle(seat) | :flourishes(seat) => seat
    :strained(seat, _) | :covers(seat, _) | :follows(seat, _) | :holds_back(seat, _) => seat
    :kept_on(seat, _) => seat
    :key(_) | :style(_) | :credit(_) | :aged(_) | :empty(_) => none
  }
}

// Whether a key, a part, a gap or a silence is the player's doing, in any line.
fn is_players(now: Version, fact: Fact) -> Bool {
  match fact.topic {
    :key(tonic) => tonic != now.their_way.tonic
    :covers(seat, part) if named_part(now.group, seat) == part => true
    :covers(_, _) | :kept_on(_, _) | :empty(_) | :idle(_) =>
      fact.lines.any(line => not now.is_theirs(fact.topic, line))
    else => false
  }
}
