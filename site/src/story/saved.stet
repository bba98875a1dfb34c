// All that has to be kept of a career, in the browser or in a link.
import json { Json }

import ../music/part { backing_parts }
import ../people/group { Seat }
import ../people/sound_check { SoundCheck }

// A sound check is kept under the number of decisions that lie behind its performance.
pub data Saved { seed: Int, choices: List<Int> = [], sound_checks: Map<Int, SoundCheck> = Map() }
pub Saved is Json { omits_defaults = true }

// A code such as "481516-0210" has the seed, and then a digit for each choice. A sound check comes
// after its choice, so a code that's cut off is still the start of its career. In "6-2k68221hamb",
// the hit single's tonic is 68, and in 1967 seat 0 has the high harmony and seat 1 the middle.
pub fn Saved.code(self) -> Text { "{@seed}-{@steps()}" }

const part_letters = "hmlb"
const seat_letters = "abcde"

fn Saved.steps(self) -> Text {
  var steps = ""
  for count in 0..=@choices.size {
    if count > 0 { steps.add("{@choices[count - 1]}") }
    asked = @sound_checks.get(count) else continue
    if asked.tonic is some(tonic) { steps.add("k{tonic.zero_pad(2)}") }
    for i, part in backing_parts {
      seat = asked.singer_of(part) else continue
      steps.add("{Char(part_letters[i])}{Char(seat_letters[seat])}")
    }
  }

  steps
}

// A link picks these up from the sentence that it's sent in.
const punctuation = ascii_set(".,;:!?)")

pub fn from_code(code: Str) -> Saved? {
  (seed, rest) = code.trim_end_chars(punctuation).cut('-')
  steps = (rest else "").bytes
  var saved = Saved { seed: try seed.to_int() }, at = 0
  while steps.get(at) is some(first) {
    if first.to_digit(10) is some(choice) {
      saved.choices.push(choice)
      at += 1
      continue
    }

    edit asked = saved.sound_checks.get_or_insert(saved.choices.size, SoundCheck {})
    second = try steps.get(at + 1)
    if first == 'k' {
      asked.tonic =
        10 * Int(try second.to_digit(10)) + Int(try (try steps.get(at + 2)).to_digit(10))
      at += 3
    } else {
      asked.set(backing_parts[try part_letters.find(first)], Seat(try seat_letters.find(second)))
      at += 2
    }
  }

  // Otherwise a code that gave one part twice would be read as if it hadn't.
  if saved.steps().bytes == steps { saved } else { none }
}

// Keeps the first `count` choices, and the sound checks of their performances.
pub fn Saved.up_to(self, count: Int) -> Saved {
  var kept = Saved { ..self, choices: @choices[..count.clamp(0, @choices.size)].list() }
  kept.sound_checks.retain((after, _) => after <= kept.choices.size)
  kept
}

// Replaces the latest performance's sound check.
pub fn Saved.with_sound_check(self, asked: SoundCheck) -> Saved {
  var next = copy self
  next.sound_checks[@choices.size] = asked
  next.sound_checks.retain((_, kept) => not kept.is_empty())
  next
}

expect from_code("42-021") == Saved { seed: 42, choices: [0, 2, 1] }
expect from_code("42") == Saved { seed: 42 }
expect from_code("") is none and from_code("42-0x") is none and from_code("-1") is none
expect from_code("42-021.,;:!?)") == from_code("42-021") and from_code("42-.") == from_code("42")
expect from_code("...") is none and from_code("42-0.21") is none and from_code("42-021(") is none

test "a code reads back" (seed: u32, choices: List<u8>) {
  saved = Saved { seed, choices: choices.map(choice => Int(choice % 6)) }
  expect from_code(saved.code()) == saved
}

test "a code with sound checks is read as it's spelled, and is cut with them" {
  saved = from_code("6-2k68221hamb).") else panic("that code is whole")
  expect saved.choices == [2, 2, 2, 1] and saved.sound_checks.size == 2
  expect saved.sound_checks.get(1) == SoundCheck { tonic: 68 }
  expect saved.sound_checks.get(4) == SoundCheck { high: 0, middle: 1 }
  expect [0, 1, 3].map(count => saved.up_to(count).code()) == ["6-", "6-2k68", "6-2k6822"]
  expect saved.with_sound_check(SoundCheck {}).code() == "6-2k68221"
}

expect from_code(each("6-2k6", "6-2k", "6-2m", "6-2mf", "6-2m0", "6-2xa", "6-2mamb", "6-2mé"))
  is none

test "any sound checks read back, from a code and from a save" (
  checks: List<SoundCheck>,
  tonic: u8,
) {
  var saved = Saved { seed: 1 }
  for asked in checks {
    saved.choices.push(2)
    saved =
      saved.with_sound_check(SoundCheck { ..asked, tonic: asked.tonic.map(_ => Int(tonic) % 100) })
  }

  expect from_code(saved.code()) == saved and json.try_decode<Saved>(json.encode(saved)) == saved
}
