import ../music/part { Part }
import ../music/pitch { pitch_name }
import ../music/song { compose }
import ../people/helpers { quintet }
import ../people/sound_check { SoundCheck }
import ./career { Career }
import ./chapters { Chapter }
import ./playing { ask, linked_career, move_key, random_career, seat_of }

fn opening(career: Career) -> Group {
  career.group_before(career.next_chapter() else panic("that career is over"))
}

// A singer's hearts at the latest performance, and then as the next scene opens.
fn hearts_of(career: Career, name: Str) -> (Int, Int) {
  seat = seat_of(career, name)
  (career.latest().singers[seat].goodwill, opening(career).singers[seat].goodwill)
}

test "Loretta gains a heart for a part, and Vernon loses none for one silent line" {
  var career = linked_career("13-4")
  ask(edit career, "Loretta", :middle)
  if each(true, false) { ask(edit career, "Hollis", :bass) }
  expect hearts_of(career, "Loretta") == (2, 3) and hearts_of(career, "Vernon") == (3, 3)
  expect opening(career).sound_check.is_empty()
}

test "Pearl gains a heart for her favor, and Connie keeps her last though she's silenced" {
  var career = linked_career("6-2221")
  ask(edit career, "Pearl", each(Part.middle, Part.high))
  expect hearts_of(career, "Pearl") == (1, 2) and hearts_of(career, "Connie") == (1, 1)
}

test "Amos gains the heart that Ruby loses" {
  var career = linked_career("49-0210100")
  ask(edit career, "Amos", :middle)
  expect hearts_of(career, "Amos") == (2, 3) and hearts_of(career, "Ruby") == (2, 1)
}

test "a request that leaves everyone singing has no consequences, and nor has the concert" {
  (code, name) = each(("3-322", "Bernice"), ("12-32110122100", "Inez"))
  var career = linked_career(code)
  ask(edit career, name, :middle)
  expect career.takes.last()?.consequences == Consequences {}
}

test "only the very highest key wears Marlene's voice and gains her a heart" {
  var career = linked_career("6-2")
  move_key(edit career, :higher, 3)
  expect opening(career) == opening(linked_career("6-2"))
  move_key(edit career, :higher, 1)
  expect hearts_of(career, "Marlene") == (5, 6)
  expect [career.latest(), opening(career)].map(group => pitch_name(group.range(2).high))
    == ["E♭5", "D5"]

  // Sharing the credit costs her the heart again.
  expect career.decide(2)
  move_key(edit career, :higher, 9)
  expect hearts_of(career, "Marlene") == (5, 5) and opening(career).singers[2].strain == 2
}

test "a heart that the limit stopped can be gained later" {
  var career = linked_career("6-21")
  move_key(edit career, :higher, 9)
  expect hearts_of(career, "Marlene") == (6, 6) and career.decide(1) and career.decide(2)
  move_key(edit career, :higher, 9)
  expect hearts_of(career, "Marlene") == (5, 6)
}

test "the highest key gains nothing for a modest lead, and takes nothing from a worn-out one" {
  var group = Group { ..quintet(), sound_check: SoundCheck { tonic: 70 } }
  expect consequences_of(compose(2), group, [false; 5]) == Consequences { overworked: 0 }
  (group.singers[0].strain, group.sound_check.tonic) = (4, 66)
  expect consequences_of(compose(2), group, [false; 5]) == Consequences {}
}

test "a scene is written for the hearts that a sound check has left" {
  var career = linked_career("49-0210100")
  usual = Chapter.studio.scene_for(career.song, opening(career))
  ask(edit career, "Amos", :middle)
  expect Chapter.studio.scene_for(career.song, opening(career)) != usual
}

test "in any career, sound checks gain each singer a heart at most, and drive nobody out" (
  seed: u16,
) {
  career = random_career(seed, is_meddling: true)
  expect career.favors_left() >= 0
  for seat in seats {
    var gains = 0
    for chapter in Chapter.all[1..] {
      sung = career.group_after(Int(chapter)).singers[seat]
      rested = career.group_before(chapter).singers[seat]
      gains += max(rested.goodwill - sung.goodwill, 0)
      expect rested.goodwill >= min(sung.goodwill, 1) and rested.absence == sung.absence
    }

    expect gains <= 1
  }
}
