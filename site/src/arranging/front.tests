import ../music/pitch { key_name }
import ../music/song { compose }
import ../people/helpers { quintet, without }
import ../people/sound_check { SoundCheck }
import ../story/playing { linked_career }
import ./arrangement { arrange }

// The keys that one button steps through, from the one that they'd choose.
fn steps(song: Song, group: Group, direction: Direction) -> Text {
  var tonic = their_tonic(song, group), names = List<Text>()
  while next_key(song, group, tonic, direction) is some(next) {
    expect arrange(song, Group { ..group, sound_check: SoundCheck { tonic: next } }).tonic == next
    names.push(key_name(next))
    tonic = next
  }

  names.join(" ")
}

fn keys_at(code: Str) -> (Text, Text, Text) {
  career = linked_career(code)
  (song, group) = (career.song, career.latest())
  (steps(song, group, :lower), key_name(their_tonic(song, group)), steps(song, group, :higher))
}

test "Marlene's key goes six steps down and four up" {
  expect keys_at("6-2") == ("E♭ D D♭ C B B♭", "E", "F F♯ G A♭")
}

test "the keys in which a soloist hasn't the bridge are stepped over" {
  expect keys_at("7-212101022") == ("A A♭ G", "B♭", "B D")
}

test "a stand-in's key can be changed, but with no lead the key stays" {
  var group = without([0])
  expect steps(compose(2), group, :higher) == "B♭ B C D♭"
  for seat in 1..5 { group.set_bond(0, seat, :rivals, "today") }
  expect steps(compose(2), group, each(Direction.lower, Direction.higher)) == ""
  expect choose_tonic(compose(2), Group { ..group, sound_check: SoundCheck { tonic: 65 } }) == 66
}

test "a key that the lead hasn't the notes for is never sung" {
  group = Group { ..quintet(), sound_check: SoundCheck { tonic: each(59, 71) } }
  expect choose_tonic(compose(2), group) == 66
}
