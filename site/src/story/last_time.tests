import ../arranging/front { Direction }
import ./playing { linked_career, move_key, random_stages }

fn year_of_last_time(code: Str) -> Int? { last_time(linked_career(code))?.chapter.year }

// The sound check that a press gives.
fn pressed(career: Career) -> SoundCheck {
  earlier = last_time(career) else panic("there's no button")
  repeated(career, earlier.group.sound_check)
}

fn pressed_at(code: Str) -> SoundCheck { pressed(linked_career(code)) }

test "last time is the most recent earlier sound check, however long ago" {
  expect year_of_last_time(each("6-", "6-2221", "6-2k62")) is none
  expect year_of_last_time("6-2k62221k65ha") == 1962 and year_of_last_time("6-2k6222k651") == 1965
  expect year_of_last_time("12-3k5021101221000") == 1962
}

test "the same key and singers replace whatever has been asked" {
  expect pressed_at("13-4k48mabd0") == SoundCheck { tonic: 48, middle: 0, bass: 3 }
  expect pressed_at("6-2k62221k65ha") == SoundCheck { tonic: 62 }
}

test "a key that they'd choose anyway is left to them" {
  expect pressed_at("6-22k63ma21") == SoundCheck { middle: 0 }
}

test "a key that's out of reach is left to them, and the singers are still asked" {
  // Overwork has taken the note that Marlene needed for A♭.
  expect pressed_at("6-2k68ma2") == SoundCheck { middle: 0 }
}

test "a singer who's gone, has the top line or can't reach the part is left out" {
  expect pressed_at(each("352-2mb11", "3254-4210mb1", "1619-32hc00")) == SoundCheck {}

  // By 1967 this bass has only eight semitones of the low harmony.
  career = linked_career("1419-0bd1k70mb2k70hblebd2")
  expect career.latest().range(4).high == 58
  expect pressed(career) == SoundCheck { tonic: 70, high: 1, bass: 3 }
}

test "the last favor goes to the higher part, even if it had been spent on the lower" {
  career = linked_career(each("7032-0hc1k521hcmb2", "7032-0hc1k521hcmb2mb"))
  expect pressed(career) == SoundCheck { high: 2 }
  expect omissions(career, SoundCheck { high: 2, middle: 1 })
    == [:singer(1, :middle, :no_favor_left)]
}

test "with no lead there's no key to ask for, though their own isn't missed" {
  career = linked_career("1-1k73malcbd2k72malebd2k71lcbd2lcbe2k69be0k67be3k66be1k66be1k65ma5")
  expect career.latest().present() == [] and pressed(career) == SoundCheck {}
  theirs = their_tonic(career.song, career.latest())
  expect omissions(career, SoundCheck { tonic: theirs }) == []
  expect omissions(career, SoundCheck { tonic: theirs + 1 }) == [:key(theirs + 1, :no_lead, none)]
}

// Does by hand what the button saves the player from: Clear, each step of the key, and each part.
fn set_up_by_hand(edit career: Career, wanted: SoundCheck) {
  expect career.check_sound(SoundCheck {})
  for direction in Direction.all {
    var stepping = copy career
    for _ in 0..12 {
      move_key(edit stepping, direction, 1)
      tonic = stepping.latest().sound_check.tonic
      if tonic is not none and tonic == wanted.tonic {
        expect career.check_sound(SoundCheck { tonic })
      }
    }
  }

  for part in backing_parts {
    if wanted.singer_of(part) is some(seat) and career.refusal(seat, part) is none {
      expect career.check_sound(career.latest().sound_check.naming(part, seat))
    }
  }
}

test "in any career, a press does what could be done by hand, and a second does nothing" (
  seed: u16,
) {
  set_time_limit(120s)
  for career in random_stages(seed, is_meddling: true)[1..] {
    earlier = last_time(career) else continue

    var by_hand = copy career, by_button = copy career
    set_up_by_hand(edit by_hand, earlier.group.sound_check)
    expect by_button.check_sound(pressed(career)) and by_button == by_hand
    expect pressed(by_button) == pressed(career)
  }
}
