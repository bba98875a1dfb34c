// All that has to be kept of a career, in the browser or in a link.
import json { Json }

pub data Saved { seed: Int, choices: List<Int> = [] }
pub Saved is Json

// A code such as "481516-0210" has the seed, and then a digit for each choice.
pub fn Saved.code(self) -> Text { "{@seed}-{@choices.map(choice => "{choice}").join("")}" }

// A link picks these up from the sentence that it's sent in.
const punctuation = ascii_set(".,;:!?)")

pub fn from_code(code: Str) -> Saved? {
  (seed, digits) = code.trim_end_chars(punctuation).cut('-')
  var choices = List<Int>()
  for digit in (digits else "").bytes { choices.push(try digit.to_digit(10)) }
  Saved { seed: try seed.to_int(), choices }
}

// Keeps the first `count` choices.
pub fn Saved.up_to(self, count: Int) -> Saved {
  Saved { seed: @seed, choices: @choices[..count.clamp(0, @choices.size)].list() }
}

expect from_code("42-021") == Saved { seed: 42, choices: [0, 2, 1] }
expect from_code("42") == Saved { seed: 42 }
expect from_code("") is none and from_code("42-0x") is none and from_code("-1") is none
expect from_code("42-021.,;:!?)") == from_code("42-021") and from_code("42-.") == from_code("42")
expect from_code("...") is none and from_code("42-0.21") is none and from_code("42-021(") is none

test "a code reads back" (seed: u32, choices: List<u8>) {
  saved = Saved { seed, choices: choices.map(choice => Int(choice % 6)) }
  expect from_code(saved.code()) == saved
}
