// Every choice in 1967 is heard, whatever has come before it.
import ../arranging/arrangement { arrange }
import ../music/part { backing_parts }
import ../music/phrase { Note }
import ../notes/liner_notes { liner_notes }
import ../people/founding { found }
import ../people/group { Group, seats }
import ./career { Career }
import ./chapters { Chapter }
import ./playing { linked_career, move_key, next_careers, sound_of }
import ./scene { star_of }

test "an apology between friends can be heard, and so can sleeping through an old feud" {
  career = linked_career(each("3-2220", "0-1112"))
  expect sound_of(career.song, career.group_after(4))
    != sound_of(career.song, career.group_before(:bus))
}

fn notes_on(code: Str) -> List<Text> {
  career = linked_career(code)
  liner_notes(career.song, career.group_after(3), career.group_after(4)).map(note => note.text)
}

test "an apology between friends brings a third singer into their harmony" {
  expect linked_career("3-2220").takes[3].choice.outcome
    .ends_with("all your fault. Sal thinks so too, and Bernice makes room under the blanket.")
  expect notes_on("3-2220") == [
    "The tune moves down a semitone, from D to D♭, to suit Bernice, whose top note is C5.",
    "Age has taken a semitone off the top of every voice since 1962.",
    "Sal moves in close harmony with Bernice. They've been friends since the night bus in 1967.",
  ]
}

test "an old feud that's slept through spreads to a third singer" {
  expect linked_career("0-1112").takes[3].choice.outcome
    .ends_with("By dawn Teddy has read the magazine too, and isn't speaking to Faye either.")
  expect notes_on("0-1112").has(
    "Teddy only hums behind Faye everywhere but the bridge. They've been rivals since the night bus in 1967."
  )
}

fn words_of(phrases: [List<Note>]) -> List<List<Text>> {
  phrases.map(notes => notes.map(note => note.syllable.text))
}

// The group of 1965, with any sound check over and its consequences come.
fn before_aging(career: Career) -> Group { Group { ..career.group_before(:bus), year: 1965 } }

// Whether a note that age alone wouldn't have brought is about someone who now sings differently.
fn is_explained(career: Career) -> Bool {
  (song, earlier) = (career.song, before_aging(career))
  (aged, decided) = (career.group_before(:bus), career.group_after(4))
  (usual, sung) = (sound_of(song, aged).1, sound_of(song, decided).1)
  usual_notes = liner_notes(song, earlier, aged)
  is_checked = career.takes.any(made => not made.group.sound_check.is_empty())
  liner_notes(song, earlier, decided).any(note => seats.any(seat => {
    // After a sound check, the only news can be a gap, whose note names the singer who won't cover.
    is_refuser = is_checked and note.text.contains("{decided.name_of(seat)} is too sore")
    (note.seat == seat or is_refuser)
      and not usual_notes.has(note)
      and any line in 0..5 { usual[5 * line + seat] != sung[5 * line + seat] }
  }))
}

// Whether those whom the outcome draws in, or says have room to show off, are heard to behave so.
fn is_told_truly(career: Career) -> Bool {
  (before, made) = (career.group_before(:bus), career.takes[3])
  (star, lines) = (star_of(before), arrange(career.song, made.group).lines)
  seats.all(seat => {
    (name, outcome) = (before.name_of(seat), made.choice.outcome)
    is_new = made.group.bond(seat, star).since == "the night bus in 1967"
    if outcome.contains("{name} thinks so too") {
      is_new and lines.any(sung => sung.manners[seat] == :following(star))
    } else if outcome.contains("{name} has read the magazine too") {
      is_new and lines.any(sung => sung.manners[seat] == :holding_back(star))
    } else if outcome.contains("{name} notices how much room") {
      lines.any(sung => sung.flourish_start[seat] is not none)
    } else {
      true
    }
  })
}

// Tries each choice in 1967, after each of the 45 ways in which this group can get there.
fn faults_on_the_bus(seed: Int) -> List<Text> {
  arrivals = next_careers(Career(seed, [])).flat_map(next_careers).flat_map(next_careers)
  expect arrivals.size == 45
  faults_after(arrivals)
}

fn faults_after(arrivals: [Career]) -> List<Text> {
  var faults = List<Text>()
  for before in arrivals {
    aged = sound_of(before.song, before.group_before(:bus))
    var others = [sound_of(before.song, before_aging(before))].list()
    for after in next_careers(before) {
      sound = sound_of(after.song, after.group_after(4))
      path = after.takes.map(made => made.choice.label).join(" / ")
      if sound == aged {
        faults.push("Unheard: {path}")
      } else if words_of(sound.1) == words_of(aged.1) {
        faults.push("Heard only in pitches, which another song might not show: {path}")
      } else if others.has(sound) {
        faults.push("Like 1965, or another choice: {path}")
      } else if not is_explained(after) {
        faults.push("Not explained: {path}")
      } else if not is_told_truly(after) {
        faults.push("Untrue outcome: {path}")
      }

      others.push(sound)
    }
  }

  faults
}

test "every choice in 1967 is heard, sounds unlike the others, and is explained by a note" {
  set_time_limit(180s)
  expect faults_on_the_bus(each(0..100)) == []
}

// A career for each way in which the latest sound check can leave the hearts and the voices, at its
// lowest price in favors.
fn sound_checked(career: Career) -> List<Career> {
  var tried = [career].list()
  for part in backing_parts {
    for so_far in copy tried {
      asked = so_far.latest().sound_check
      for seat in seats {
        if asked.part_of(seat) is not none or so_far.refusal(seat, part) is not none { continue }
        var next = copy so_far
        expect next.check_sound(asked.naming(part, seat))
        tried.push(next)
      }
    }
  }

  tried.sort_by(next => next.favors_left())
  Map.of(tried, next => (next.takes.last()?.consequences, next)).values().flat_map(next => {
    var raised = copy next
    move_key(edit raised, :higher, 12)
    [next, raised]
  })
}

// Tries each choice in 1967, after every way of getting there with sound checks from this start.
fn faults_after_sound_checks(start: Career) -> List<Text> {
  var arrivals = sound_checked(start)
  for chapter in Chapter.all[start.takes.size + 1..4] {
    all = arrivals
      .flat_map(next_careers)
      .flat_map(sound_checked)
      .sorted_by(next => next.favors_left())
    arrivals = Map
      .of(all, next => {
        gains = seats.map(seat => next.takes.any(made => made.consequences.hearts(seat) > 0))
        ((next.group_before(chapter), if chapter == :bus { [] } else { gains }), next)
      })
      .values()
  }

  faults_after(arrivals)
}

// In the first the usual third singer is silent, and in the second he'd stop covering the bass. In
// the last the only change is a gap.
test "that's so after any sound checks too" {
  set_time_limit(180s)
  expect faults_after_sound_checks(
    linked_career(each("0-31", "0-41", "3-11", "5-21", "29163-0k691"))
  ) == []
}

// A seed for each kind of group: three sets of voices, each of five voices at one of three heights,
// and three singers who may be the dreamer. slow/night_bus.sh tries them all.
fn seed_of_every_kind() -> List<Int> {
  Map
    .of(List.filled_by(30_000, seed => seed), seed => {
      kind = found(seed).singers
        .map(singer => "{singer.voice.name} {singer.offset} {singer.is_ambitious()}")
      (kind.join(", "), seed)
    })
    .values()
}

expect seed_of_every_kind().size == 3 * 3.pow(5) * 3
