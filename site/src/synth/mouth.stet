// The shapes that a mouth makes, as the three resonances that tell one sound from another.
import ../music/syllable { Syllable, Vowel }

// These are in hertz, for a man's voice.
pub data Shape { first: F64, second: F64, third: F64 }

fn shape(first: F64, second: F64, third: F64) -> Shape { Shape { first, second, third } }

pub fn Shape.toward(self, other: Shape, share: F64) -> Shape {
  shape(
    @first + (other.first - @first) * share,
    @second + (other.second - @second) * share,
    @third + (other.third - @third) * share,
  )
}

pub table opening_shape(vowel: Vowel) -> Shape {
  :ee         => shape(290.0, 2200.0, 2900.0)
  :ih         => shape(400.0, 1920.0, 2560.0)
  :eh or :ay  => shape(530.0, 1800.0, 2500.0)
  :aa or :ow  => shape(690.0, 1600.0, 2450.0)
  :ah or :eye => shape(720.0, 1130.0, 2550.0)
  :aw         => shape(570.0, 860.0, 2500.0)
  :uh         => shape(600.0, 1200.0, 2450.0)
  :oo         => shape(320.0, 820.0, 2350.0)
  :er         => shape(480.0, 1320.0, 1700.0)
  :oh         => shape(480.0, 860.0, 2450.0)
  :mm         => shape(250.0, 1100.0, 2300.0)
}

// Some vowels glide into another as they end.
pub fn closing_shape(vowel: Vowel) -> Shape {
  match vowel {
    :ay | :eye => opening_shape(:ee)
    :oh | :ow => opening_shape(:oo)
    else => opening_shape(vowel)
  }
}

// Consonants that sound much alike share a row. `voicing` is how much of the note gets through, and
// `hiss` is how much noise is added around `hiss_hertz`.
pub table Consonant | seconds: F64 | voicing: F64 | hiss: F64 | hiss_hertz: F64 {
  open              | 0.0          | 1.0          | 0.0       | 1000.0
  m                 | 0.06         | 0.5          | 0.0       | 1000.0
  w                 | 0.05         | 0.6          | 0.0       | 1000.0
  y                 | 0.05         | 0.7          | 0.0       | 1000.0
  l                 | 0.05         | 0.6          | 0.0       | 1000.0
  r                 | 0.05         | 0.7          | 0.0       | 1000.0
  b                 | 0.04         | 0.08         | 0.03      | 900.0
  d                 | 0.04         | 0.08         | 0.12      | 3400.0
  t                 | 0.045        | 0.0          | 0.3       | 4400.0
  k                 | 0.045        | 0.0          | 0.25      | 2000.0
  s                 | 0.075        | 0.0          | 0.4       | 6800.0
  sh                | 0.075        | 0.0          | 0.45      | 3100.0
  h                 | 0.05         | 0.0          | 0.18      | 1400.0
}

// Where the mouth is during a consonant. For the rest, it's already making the vowel.
pub fn Consonant.shape(self) -> Shape? {
  match self {
    :m => opening_shape(:mm)
    :w => shape(300.0, 650.0, 2300.0)
    :y => opening_shape(:ee)
    :l => shape(350.0, 1050.0, 2750.0)
    :r => shape(400.0, 1100.0, 1500.0)
    :b => shape(220.0, 850.0, 2200.0)
    :d | :t | :s | :sh => shape(260.0, 1700.0, 2650.0)
    :open | :k | :h => none
  }
}

table consonant_for(letter: u8) -> Consonant {
  'm' or 'n'        => :m
  'w'               => :w
  'y'               => :y
  'l'               => :l
  'r'               => :r
  'b' or 'v' or 'p' => :b
  'd' or 'g' or 'j' => :d
  't'               => :t
  'k' or 'c'        => :k
  's' or 'z'        => :s
  'h' or 'f'        => :h
  else              => :open
}

// The consonants are guessed from the spelling, which is near enough for singing.
pub fn first_consonant(syllable: Syllable) -> Consonant {
  word = syllable.text.lower_ascii()
  if word.starts_with("sh") or word.starts_with("ch") { return :sh }
  if word.starts_with("th") { return :d }
  if word.starts_with("ph") { return :h }
  if word.starts_with("kn") { return :m }
  if word.starts_with("wr") { return :r }
  if word == "one" { return :w }
  consonant_for(word.bytes.first() else ' ')
}

pub fn last_consonant(syllable: Syllable) -> Consonant {
  word = syllable.text.replace("-", "")
  if word.ends_with("ng") { return :m }
  if word.ends_with("ch") { return :sh }
  if word.ends_with("ce") { return :s }
  sounded = if word.size > 3 { word.strip_suffix("e") else word } else { word }
  letter = sounded.bytes.last() else ' '
  if letter is 'h' | 'w' | 'y' { :open } else { consonant_for(letter) }
}

test "consonants are read from the spelling" {
  words = ["shoo-", "home", "the", "night", "wah", ""].map(text => Syllable { text, vowel: :ah })
  expect words.map(word => first_consonant(word).name).join(" ") == "sh h d m w open"
  expect words.map(word => last_consonant(word).name).join(" ") == "open m open t open open"
}
