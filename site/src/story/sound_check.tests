// The sound checks of real careers: who sings what, who refuses, and what it costs.
import ../arranging/arrangement { arrange }
import ../arranging/requests { Refusal }
import ../music/part { Part }
import ../people/group { seats }
import ../people/sound_check { SoundCheck }
import ./career { Career }
import ./playing { ask, linked_career, seat_of }

// Who has each part in each line, from the top line down.
fn lineups(career: Career) -> List<Text> {
  group = career.latest()
  arrange(career.song, group).lines.map(sung => {
    Part.all
      .map(part => sung.casting.singer_of(part).map(seat => group.name_of(seat)) else "-")
      .join(" ")
  })
}

fn refusal_of(career: Career, name: Str, part: Part) -> Refusal? {
  career.refusal(seat_of(career, name), part)
}

fn throughout(lineup: Text) -> List<Text> { List.filled(5, lineup) }

test "Loretta is given the middle harmony, and then Hollis the bass" {
  var career = linked_career("13-4")
  expect lineups(career).all(lineup => not lineup.contains("Loretta"))
  ask(edit career, "Loretta", :middle)
  full = "Amos Odessa Loretta Vernon Hollis"
  expect lineups(career) == [full, "Amos Odessa Loretta Hollis -", full, full, full]
  ask(edit career, "Hollis", :bass)
  expect lineups(career) == throughout(full) and career.favors_left() == 3
  expect career.decide(0) and career.latest().sound_check.is_empty()
}

test "Pearl hums behind her rival for a favor, which clearing gives back" {
  var career = linked_career("6-2221")
  expect ["Marlene", "Vernon", "Desmond"].map(name => refusal_of(career, name, :middle))
    == [:has_top_line, :out_of_reach, :out_of_reach]
  ask(edit career, "Connie", :middle)
  expect career.favors_left() == 2
  ask(edit career, "Pearl", :middle)
  expect career.favors_left() == 2
  expect lineups(career) == throughout("Marlene Connie Pearl Vernon Desmond")
  expect arrange(career.song, career.latest()).lines
    .all(sung => sung.manners[0] == :holding_back(2))
  expect career.check_sound(SoundCheck {})
  expect career == linked_career("6-2221") and career.favors_left() == 3
}

test "moving Pearl to Connie's new part takes back both requests" {
  var career = linked_career("6-2221")
  ask(edit career, "Pearl", :high)
  expect lineups(career) == throughout("Marlene Pearl - Vernon Desmond")
  expect career.favors_left() == 2
  ask(edit career, "Connie", :middle)
  expect lineups(career) == throughout("Marlene Pearl Connie Vernon Desmond")
  expect career.favors_left() == 1
  ask(edit career, "Pearl", :middle)
  expect career.latest().sound_check == SoundCheck { middle: 0 } and career.favors_left() == 2
}

test "Bernice isn't borrowed once she's been given her own part" {
  var career = linked_career("3-322")
  expect lineups(career)[1] == "Sal Odessa - Bernice Vernon"
  ask(edit career, "Bernice", :middle)
  expect lineups(career) == throughout("Sal Odessa Bernice - Vernon")
  expect arrange(career.song, career.latest()).lines[1].phrases
    .all(phrase => phrase.notes.all(note => note.end <= 48))
}

test "Inez is given the middle harmony at the concert, and keeps the bridge" {
  var career = linked_career("12-32110122100")
  ask(edit career, "Inez", :middle)
  usual = "Marlene - Inez Amos Clyde"
  expect lineups(career) == [usual, usual, "Inez Marlene Bernice Amos Clyde", usual, usual]
}

test "a refusal gives the first reason that holds" {
  // Teddy has walked out, and Marlene has the top line. Neither could reach the bass.
  career = linked_career("5-212")
  expect ["Teddy", "Marlene", "Gloria"].map(name => refusal_of(career, name, :bass))
    == [:gone, :has_top_line, :out_of_reach]

  // A stand-in has the top line too.
  expect refusal_of(linked_career("1482-0002002"), "Clyde", :low) == :has_top_line
}

test "with no favor left the unwilling refuse, unless the request replaces one that cost a favor" {
  var career = linked_career("6-2221")
  ask(edit career, "Pearl", :high)
  ask(edit career, "Connie", :middle)
  expect career.decide(0)
  ask(edit career, "Pearl", :middle)
  expect career.favors_left() == 0 and refusal_of(career, "Pearl", :middle) is none

  expect career.decide(2) and refusal_of(career, "Pearl", :middle) == :no_favor_left
  expect not career.check_sound(SoundCheck { middle: 0 })
  expect refusal_of(career, "Desmond", :low) is none
}

test "a sound check that isn't allowed changes nothing" {
  var career = linked_career("6-2221")
  expect not career.check_sound(
    each(
      SoundCheck { tonic: 68 },
      SoundCheck { tonic: 57 },
      SoundCheck { high: 2 },
      SoundCheck { middle: 3 },
      SoundCheck { high: 0, middle: 0 },
    )
  )
  expect career == linked_career("6-2221")
}

test "there's no sound check in the stairwell" {
  var career = linked_career("6-")
  expect not career.check_sound(SoundCheck { middle: 0 })
}
