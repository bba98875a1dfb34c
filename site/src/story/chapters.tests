import ../arranging/arrangement { arrange }
import ../music/song { Song }
import ../people/group { seats }
import ./career { Career, Take }
import ./playing {
  last_take, linked_career, next_careers, next_choices, random_career, random_stages, seat_of,
}
import ./scene { Choice }

// The hint, with any warning after it.
fn as_read(choice: Choice) -> Text {
  if choice.warning is some(warning) { "{choice.hint} {warning}" } else { choice.hint }
}

test "holding someone to a contract doesn't work if she'll walk out" {
  choices = next_choices(linked_career("6-2221"))
  expect choices[2].label == "Hold Connie to the contract"
  expect choices.map(choice => as_read(choice)) == [
    "You lose a voice, and keep a friend.",
    "Marlene will never stand in the back.",
    "No contract is strong enough, and Desmond will quit over the lawyers. Connie will walk out.",
  ]
}

test "someone who'll walk out isn't promised the bridge" {
  choice = next_choices(linked_career("9-12022110"))[2]
  expect choice.label == "Spend it on one more year"
  expect as_read(choice) == "Odessa gets the year. Pearl will walk out."
  expect linked_career("9-120221102").takes[8].choice.outcome
    == "You change the beat, and Pearl goes to look up the buses home. It doesn't turn around."
}

test "someone who has never shown off isn't said to stop" {
  choice = next_choices(linked_career("12-32"))[0]
  expect choice.label == "Give Inez the bridge"
  expect as_read(choice) == "It's only one line, and it would mean the world."
  expect choice.outcome == "Inez gets nine syllables in close-up, and the whole street sees it."
}

test "a stand-in who's told that he keeps the lead does keep it" {
  // Bernice has walked out, and her rival Pearl would take her top line only out of ambition.
  career = linked_career("1482-00020021")
  made = career.takes[7]
  expect made.choice.label == "Yes, but Clyde keeps the lead"
  expect arrange(career.song, made.group).lines[0].front
      .map(front => made.group.name_of(front.seat))
    == "Clyde"
}

test "a stand-in who starts sulking gives up the top line, though nobody takes it" {
  career = linked_career("3-120020210")
  (before, after) = (career.group_after(8), career.group_after(9))
  vernon = seat_of(career, "Vernon")
  expect before.lead != vernon and arrange(career.song, before).lines[0].front?.seat == vernon
  expect after.is_present(vernon) and after.singers[vernon].is_sulking()
  expect arrange(career.song, after).lines[0].front is none
}

test "someone who walks out before the tour isn't said to sing it" {
  made = linked_career("5-021020").takes[5]
  expect made.walked_out.map(seat => made.group.name_of(seat)) == ["Teddy"]
  expect made.choice.label == "Tell Teddy to sing through it"
}

// What comes of taking each choice that's offered along a career.
fn every_choice(seed: Int, is_meddling: Bool) -> List<Take> {
  random_stages(seed, is_meddling: is_meddling).flat_map(next_careers).map(last_take)
}

fn sentences(text: Str) -> List<Text> {
  text.trim_suffix(".").split_text(". ").map(sentence => "{sentence}.")
}

test "a hint warns of a walk-out just when there is one, and names those who go" {
  set_time_limit(120s)
  for made in every_choice(each(0..500), each(false, true)) {
    singers = made.group.singers
    gone = singers.filter(singer => singer.absence == "walked out after {made.chapter.occasion}")
    warning =
      sentences(as_read(made.choice)).filter(sentence => sentence.contains("walk")).join(" ")
    expect warning.is_empty() == gone.is_empty() and warning == (made.choice.warning else "")
    expect singers.filter(singer => warning.contains(singer.name)) == gone
  }
}

// All that may be said of someone who walks out, with X for them and Y for anyone else. Add a
// sentence only if it gives X no place in the performance that follows.
const parting_words: List<Text> = [
  "X will walk out.",
  "X won't stand there and smile.",
  "X doesn't stay to carry it upstairs.",
  "X has to telephone home, and tell them to give the television back.",
  "X says the words, and gets off at the next stop.",
  "The lawyers win, and X gets into the car anyway.",
  "X gets as far as the first rehearsal, reaches for a note and finds that it has gone.",
  "X takes a day job.",
  "X never left, and gets nothing.",
  "The moment will pass, and X will see it go.",
  "X stops waiting for the old days, and the drummer tries it another way for those who are left.",
  "It's your last chance at the charts, and X pays for it.",
  "Where X should be on the sleeve, there's a fern.",
  "X didn't buy those boots to stand at the back.",
  "X leaves in the boots.",
  "X can't return the boots.",
  "Y goes home happy, and X won't finish the tour for nothing.",
  "You change the beat, and X goes to look up the buses home.",
]

test "neither a hint nor an outcome gives a place to someone who walks out" {
  set_time_limit(120s)
  for made in every_choice(each(0..500), each(false, true)) {
    var text = "{as_read(made.choice)} {made.choice.outcome}"
    for seat in seats {
      text =
        text.replace(made.group.name_of(seat), if made.walked_out.has(seat) { "X" } else { "Y" })
    }

    expect sentences(text).filter(said => said.contains("X") and not parting_words.has(said)) == []
  }
}

test "a choice speaks of an end to showing off just when it ends someone's ambition" {
  set_time_limit(120s)
  (seed, is_meddling) = (each(0..500), each(false, true))
  career = random_career(seed, is_meddling: is_meddling)
  for made in every_choice(seed, is_meddling) {
    (before, after) = (career.group_before(made.chapter).singers, made.group.singers)
    settles = seats.any(seat => before[seat].is_ambitious() and not after[seat].is_ambitious())
    expect as_read(made.choice).contains("showing off") == settles
    expect made.choice.outcome.contains("nothing left to prove") == settles
  }
}

test "a hint says who loses the bridge just when a soloist stays and is no longer heard in it" {
  set_time_limit(180s)
  is_meddling = each(false, true)
  var years = Set<Int>()
  for seed in 0..500 {
    career = random_career(seed, is_meddling: is_meddling)
    for made in every_choice(seed, is_meddling) {
      before = arrange(career.song, career.group_before(made.chapter)).lines
      after = arrange(career.song, made.group).lines
      losers = made.group.present().filter(seat => {
        before[2].front?.seat == seat
          and before[0].front?.seat != seat
          and after[2].front?.seat != seat
      })

      told = losers.map(seat => Text("{made.group.name_of(seat)} loses the bridge."))
      expect sentences(as_read(made.choice)).filter(said => said.contains("loses the")) == told
      expect told.all(said => made.choice.hint.ends_with(" {said}"))
      if not told.is_empty() { years.add(made.chapter.year) }
    }
  }

  expect years.keys().sorted() == [1972, 1979, 1982]
}

// The words by which a label gives X the tune, and the line of the song in which to hear that.
const promises: List<(Text, Int)> = [
  ("X, the ", 0), ("Keep the camera on X", 0), ("Offer X the top line", 0), ("X sings", 0),
  ("X takes the top line", 0), ("X out front", 0), ("X keeps the lead", 0),
  ("Give X the bridge", 2), ("Surprise X with it", 2),
]

fn broken_promises(song: Song, made: Take) -> List<Text> {
  var broken = List<Text>()
  for seat in seats {
    label = made.choice.label.replace(made.group.name_of(seat), "X")
    for (words, line) in promises {
      if label.contains(words) and arrange(song, made.group).lines[line].front?.seat != seat {
        broken.push(made.choice.label)
      }
    }
  }

  broken
}

test "whoever a choice gives the tune to sings it" {
  set_time_limit(120s)
  seed = each(0..200)
  song = Career(seed, []).song
  for made in every_choice(seed, each(false, true)) { expect broken_promises(song, made) == [] }
}

fn broken_promises_until(career: Career, year: Int) -> List<Text> {
  var broken = List<Text>()
  for after in next_careers(career) {
    made = last_take(after)
    broken += broken_promises(career.song, made)
    if made.chapter.year < year { broken += broken_promises_until(after, year) }
  }

  broken
}

// A stand-in with a rival for the top line comes up about once in a thousand careers.
test "that's so in every career of a few groups, up to the last change of lead before the reunion" {
  set_time_limit(120s)
  expect Set.of(broken_promises_until(Career(each(0..3), []), 1977)).keys() == []
}
