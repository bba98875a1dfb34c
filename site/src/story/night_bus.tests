// Every choice in 1967 is heard, whatever has come before it.
import ../notes/liner_notes { liner_notes }
import ./career { Career }
import ./playing { linked_career, sound_of }

test "an apology between friends can be heard, and so can sleeping through an old feud" {
  career = linked_career(each("3-2220", "0-1112"))
  expect sound_of(career.song, career.group_after(4))
    != sound_of(career.song, career.group_before(:bus))
}

// Each career that's one decision further on.
fn sequels(career: Career) -> List<Career> {
  var found = List<Career>()
  loop {
    var after = copy career
    if not after.decide(found.size) { return found }
    found.push(after)
  }
}

// Whether a note that age alone wouldn't have brought is about someone who now sings differently.
fn is_explained(career: Career) -> Bool {
  (song, earlier) = (career.song, career.group_after(3))
  (aged, decided) = (career.group_before(:bus), career.group_after(4))
  (usual, sung) = (sound_of(song, aged).1, sound_of(song, decided).1)
  usual_notes = liner_notes(song, earlier, aged)
  liner_notes(song, earlier, decided).any(note => {
    seat = note.seat else return false
    not usual_notes.has(note)
      and any line in 0..5 { usual[5 * line + seat] != sung[5 * line + seat] }
  })
}

// Tries each choice in 1967, after each of the 45 ways in which this group can get there.
pub fn faults_on_the_bus(seed: Int) -> List<Text> {
  arrivals = sequels(Career(seed, [])).flat_map(sequels).flat_map(sequels)
  expect arrivals.size == 45
  var faults = List<Text>()
  for before in arrivals {
    aged = sound_of(before.song, before.group_before(:bus))
    var others = [sound_of(before.song, before.group_after(3))].list()
    for after in sequels(before) {
      sound = sound_of(after.song, after.group_after(4))
      path = after.takes.map(made => made.choice.label).join(" / ")
      if sound == aged {
        faults.push("Unheard: {path}")
      } else if others.has(sound) {
        faults.push("Like 1965, or another choice: {path}")
      } else if not is_explained(after) {
        faults.push("Not explained: {path}")
      }

      others.push(sound)
    }
  }

  faults
}

test "every choice in 1967 is heard, sounds unlike the others, and is explained by a note" {
  set_time_limit(180s)
  expect faults_on_the_bus(each(0..100)) == []
}
