import ../arranging/arrangement { arrange }
import ../music/part { Part }
import ../music/song { compose }
import ../people/group { seats }
import ../people/helpers { quintet, without }
import ../story/playing { linked_career, random_career, sound_of }

fn texts(earlier: Group, later: Group) -> List<Text> {
  liner_notes(compose(2), earlier, later).map(note => note.text)
}

test "nothing is said if nothing has changed" { expect texts(quintet(), quintet()) == [] }

test "a new lead changes the key, and her old part is covered" {
  expect texts(quintet(), Group { ..quintet(), lead: 2 }) == [
    "Ada sings the top line, as you decided.",
    "Mae steps back from the top line.",
    "The tune moves down 3 semitones, from F♯ to E♭, to suit Ada, whose top note is D5.",
    "Mae covers the middle harmony, having the range for it. Ada has moved to the top line.",
  ]
}

test "a lead who returns to her own part is mentioned" {
  expect texts(Group { ..quintet(), lead: 1 }, Group { ..quintet(), lead: 2 })
    .has("Sue steps back from the top line.")
}

test "an empty part says why nobody took it" {
  expect texts(quintet(), without([3, 4]))
    .has("The bass part is empty. Bo is gone, and nobody else has the notes.")

  var group = without([4])
  group.singers[3].goodwill = 1
  expect texts(quintet(), group) == [
    "Bo left in 1969.",
    "The bass part is empty. Bo is gone, and Barry is too sore to volunteer.",
  ]

  group.set_bond(3, 4, :rivals, "the bus")
  expect texts(quintet(), group)[1].ends_with("Barry won't cover for a rival.")
}

test "a friendship that turns to rivalry is told from both ends" {
  var friends = quintet()
  friends.set_bond(0, 2, :friends, "school")
  var rivals = copy friends
  rivals.set_bond(0, 2, :rivals, "the bus")
  expect texts(friends, rivals) == [
    "Ada only hums behind Mae. They've been rivals since the bus.",
    "Ada no longer follows Mae. They fell out over the bus.",
  ]
}

test "a return fills the gap" {
  expect texts(without([1]), quintet()) == [
    "Sue is back.",
    "The high harmony is whole again.",
    "Ada no longer covers the high harmony.",
    "The middle harmony is whole again.",
  ]
}

// The notes that a link shows, and that have `words` in them.
fn shown_at(code: Str, words: Str) -> List<Text> {
  career = linked_career(code)
  count = career.takes.size
  earlier = career.group_after(if career.next_chapter() is none { 1 } else { count - 1 })
  liner_notes(career.song, earlier, career.group_after(count))
    .map(note => note.text)
    .filter(text => text.contains(words))
}

test "each reason for a gap is given with its own lines" {
  expect shown_at("19-00000", "middle harmony is empty") == [
    "The middle harmony is empty in the second line. Faye has moved to the low harmony, and Ruby and Bernice are needed elsewhere.",
    "The middle harmony is empty in the bridge. Faye has moved to the top line, and Ruby is too sore to volunteer.",
  ]
  expect shown_at("4-12000111011", "high harmony is empty") == [
    "The high harmony is empty in the first line. Odessa has moved to the middle harmony, and nobody else has the notes.",
    "The high harmony is empty in the bridge. Odessa has moved to the top line, and nobody else has the notes.",
  ]
}

test "each reason for a cover is given with its own lines" {
  expect shown_at("12-321", "covers the middle harmony") == [
    "Marlene covers the middle harmony in the second line, having the range for it. Bernice has moved to the low harmony.",
    "Marlene covers the middle harmony in the bridge, having the range for it. Bernice has moved to the top line.",
  ]
}

test "a harmony ends for its own cause, though no part has changed hands" {
  expect shown_at("5-31", "no longer follows")
    == ["Marlene no longer follows Gloria, who's holding back from Hollis."]
  expect shown_at("4-12", "no longer follows")
    == ["Desmond no longer follows Loretta, now that he follows Odessa."]
}

test "a run ends for what happens in the line where it was heard" {
  expect shown_at("11-3001", "long notes") == [
    "In the bridge, Teddy leaves the long notes alone now, rather than decorate them for his rival Pearl.",
  ]
}

test "a hum that ends in silence isn't told as a truce" {
  expect shown_at("0-111220102", "holding back") == []
  expect shown_at("0-111220102", "no longer hums") == [
    "Faye no longer hums behind Eugene, having no part to sing.",
    "In the bridge, Eugene no longer hums behind Faye, who isn't singing.",
  ]
}

test "what stops in just some lines is told as stopping there, and not as news in the rest" {
  // Teddy is given the bridge. Until then, each of these was heard all through the song.
  expect shown_at("5-210", "Eugene")
    == ["In the bridge, Eugene no longer hums behind Marlene, who's out of the spotlight now."]
  expect shown_at("5-210", "Gloria") == [
    "Marlene moves in close harmony with Gloria in the bridge. They've been friends since school.",
    "In the bridge, Gloria no longer follows Marlene, whose part is now below her own.",
  ]
  expect shown_at("5-210", "covers") == ["Teddy no longer covers the middle harmony in the bridge."]

  // Hollis ran over every long note on the record.
  expect shown_at("5-21212010000", "long notes")
    == ["In the bridge, Hollis leaves the long notes alone now, having the spotlight already."]
}

test "a note on the lead leaves out a bridge that goes the other way" {
  expect shown_at("5-212121", "the top line everywhere") == [
    "Hollis sings the top line everywhere but the bridge, as you decided.",
    "Marlene steps back from the top line everywhere but the bridge.",
  ]
  expect texts(quintet(), Group { ..without([0]), soloist: 4 })
    .has("Sue takes up the top line for Mae everywhere but the bridge, having the range for it.")
}

test "a bridge that no other soloist takes over is lost for a cause" {
  earlier = Group { ..quintet(), soloist: 2 }
  expect texts(earlier, Group { ..earlier, soloist: 3 }).has("Ada no longer has the bridge.")
  expect texts(earlier, Group { ..without([3]), soloist: 3 })
    .has("Ada no longer has the bridge. It was offered to Barry, who's gone.")
  expect texts(earlier, Group { ..earlier, soloist: 0 })
    .has("Ada no longer has the bridge. It was offered to Mae, who has the top line.")
}

fn duties(song: Song, group: Group, seat: Seat) -> List<(Part?, Bool, Bool)> {
  arrange(song, group).lines.map(sung => {
    (
      sung.casting.parts[seat],
      sung.manners[seat] is :holding_back(_),
      sung.flourish_start[seat] is none,
    )
  })
}

test "the reunion's notes name everyone whose job has changed since the record" (seed: u16) {
  career = random_career(seed)
  (record, concert) = (career.group_after(1), career.group_after(11))
  notes = liner_notes(career.song, record, concert)
  for seat in seats {
    if duties(career.song, record, seat) != duties(career.song, concert, seat) {
      expect notes.any(note => note.text.contains(record.name_of(seat)))
    }
  }
}

test "every decision gets a note" (seed: u16) {
  career = random_career(seed)
  for count in 0..career.takes.size {
    expect not liner_notes(career.song, career.group_after(count), career.group_after(count + 1))
      .is_empty()
  }
}

const no_change = "Your decision leaves the song as it was."

test "the notes begin by saying that the song is as it was just when a decision is unheard" {
  set_time_limit(180s)
  var unheard_years = Set<Int>()
  is_meddling = each(false, true)
  for seed in 0..500 {
    career = random_career(seed, is_meddling: is_meddling)
    for count, made in career.takes {
      (song, earlier) = (career.song, career.group_after(count))
      before = career.group_before(made.chapter)
      is_unheard = sound_of(song, made.group.their_way()) == sound_of(song, before)
      if is_unheard { unheard_years.add(made.chapter.year) }
      opening: List<Text> = if is_unheard { [no_change] } else { [] }
      rest = liner_notes(song, earlier, made.group).map(note => note.text)
      expect whats_changed(song, earlier, before, made.group).map(note => note.text)
        == opening + rest
      expect not rest.has(no_change)

      // The concert has no "What's changed" to say it in.
      if made.chapter == :wings { expect not is_unheard }
    }
  }

  // One in 1974 is too rare to turn up here, so readings.tests has that.
  expect unheard_years.keys().sorted() == [1979, 1982]
}

test "a change of tempo alone is heard, and a change of credit alone isn't" {
  (song, group) = (compose(2), without([0, 1, 2, 3, 4]))
  expect whats_changed(song, group, group, Group { ..group, style: :ballad })[0].text != no_change
  expect whats_changed(song, quintet(), quintet(), Group { ..quintet(), credit: :shared })[0].text
    == no_change
}

// What's said beside the performance that a link shows.
fn beside(code: Str) -> List<Text> {
  career = linked_career(code)
  made = career.takes[career.takes.size - 1]
  (earlier, opening) =
    (career.group_after(career.takes.size - 1), career.group_before(made.chapter))
  whats_changed(career.song, earlier, opening, made.group).map(note => note.text)
}

fn blamed(code: Str) -> List<Text> {
  beside(code).filter(
    text => ["you asked", "your doing", "our sound check"].any(words => text.contains(words))
  )
}

test "a part, a silence and a cover that follow from a request are told as the player's doing" {
  expect blamed("13-4ma") == [
    "Loretta covers the middle harmony, as you asked.",
    "Vernon covers the low harmony everywhere but the second line, having the range for it. Hollis has moved to the bass part. That follows from your sound check.",
    "Vernon stands silent in the second line. That's your doing: he would have sung the middle harmony, but you gave it to Loretta.",
  ]
  expect blamed("13-4ma0") == ["Your sound check in 1962 held for that performance alone."]
}

test "a favor is mentioned, though Connie had the same part for nothing in 1965" {
  expect blamed("6-2221mb")
    .has("Connie covers the middle harmony, as you asked. It cost you a favor.")
}

test "a gap is the player's doing only in the lines where their way had none" {
  expect beside("3-322mc")[..3] == [
    "Bernice keeps the middle harmony, as you asked.",
    "The low harmony is empty in the first line, the bridge, the hook and the ending. Sal has moved to the top line, and Eugene won't cover for a rival.",
    "The low harmony is empty in the second line. That's your doing: Bernice would have sung it, but you gave her the middle harmony.",
  ]
}

test "a key that's asked for is told, and compared with the one that was really sung" {
  expect blamed("6-2k68")
    == ["The tune moves up 2 semitones, from F♯ to A♭, as you asked. They'd have sung it in E."]
  expect blamed("6-2221k64") == ["The tune stays in E, as you asked. They'd have sung it in E♭."]
  expect beside("6-2k680")
    .has("The tune moves down 5 semitones, from A♭ to E♭, to suit Marlene, whose top note is D5.")
}

test "a sound check doesn't make an unheard decision heard" {
  notes = beside("49-0210100ma")
  expect notes[0] == no_change
  expect notes.has(
    "Ruby stands silent. That's your doing: she would have sung the middle harmony, but you gave it to Amos."
  )
}

test "Eugene is too sore to volunteer, but takes the part for a favor" {
  expect beside("3-322").has(
    "The middle harmony is empty in the second line. Bernice has moved to the low harmony, and Eugene is too sore to volunteer."
  )
  expect beside("3-322ma")
    .has("Eugene covers the middle harmony, as you asked. It cost you a favor.")
}
