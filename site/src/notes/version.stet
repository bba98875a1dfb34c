// One performance as the notes see it: what was sung, and what would have been.
import ../arranging/arrangement { Arrangement, arrange }
import ../music/song { Song }
import ../people/group { Group, Seat }
import ./facts { Topic, topics_of_line }

// `their_way` is what would have been sung with no sound check.
pub data Version { group: Group, arrangement: Arrangement, their_way: Arrangement }

pub fn Version.new(song: Song, group: Group) -> Version {
  arrangement = arrange(song, group)
  their_way = if group.sound_check.is_empty() {
    copy arrangement
  } else {
    arrange(song, group.their_way())
  }

  Version { group, arrangement, their_way }
}

pub fn Version.name(self, seat: Seat) -> Text { @group.name_of(seat) }

// Whether this would have been so in this line with no sound check.
pub fn Version.is_theirs(self, topic: Topic, line: Int) -> Bool {
  topics_of_line(@group.their_way(), @their_way.lines[line]).has(topic)
}

pub fn Version.has_tune(self, seat: Seat, line: Int) -> Bool {
  @arrangement.lines[line].front?.seat == seat
}

pub fn Version.is_leading(self, seat: Seat) -> Bool { @has_tune(seat, 0) }
