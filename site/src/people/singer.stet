// One member of the group: their voice, what age does to it, and how they feel about the player.
import ../music/pitch { Range }

pub const first_year = 1962
pub const last_year = 1982

pub type Year = Int where first_year <= it <= last_year

// `lowest` is the voice's bottom note in the group's first year.
pub table VoiceType | label: Str      | lowest: Int | is_female: Bool {
  soprano           | "soprano"       | 58          | true
  mezzo             | "mezzo-soprano" | 55          | true
  alto              | "alto"          | 52          | true
  tenor             | "tenor"         | 48          | false
  baritone          | "baritone"      | 43          | false
  bass              | "bass"          | 38          | false
}

const young_width = 22

pub const most_goodwill = 6

pub type Goodwill = Int where 0 <= it <= most_goodwill

// How far a voice lies from the usual one of its type, in semitones.
pub type Offset = Int where -1 <= it <= 1

pub const most_strain = 4

// The semitones that overwork has taken off the top of a voice.
pub type Strain = Int where 0 <= it <= most_strain

// Each of these picks one of the drawings or colors that there are for it.
pub data Looks { skin: Int = 0, hair_color: Int = 0, hairdo: Int = 0 }

// The texts are for the liner notes. `ambition` says since when the singer has wanted the
// spotlight, `absence` says why they're gone, and `slights` has what they've not yet forgiven.
pub data Singer {
  name: Text,
  voice: VoiceType,
  looks: Looks = Looks {},
  offset: Offset = 0,
  strain: Strain = 0,
  goodwill: Goodwill = 4,
  ambition: Text? = none,
  absence: Text? = none,
  slights: List<Text> = [],
}

pub fn Singer.is_present(self) -> Bool { @absence is none }

pub fn Singer.is_ambitious(self) -> Bool { @ambition is not none }

// Someone who's this sore sings their own part, and another only if a favor is called in.
pub fn Singer.is_sulking(self) -> Bool { @goodwill <= 1 }

pub fn Singer.young_range(self) -> Range {
  low = @voice.lowest + @offset
  Range { low, high: low + young_width }
}

// A voice loses a semitone at the top every four years.
pub fn lost_to_age(year: Year) -> Int { (year - first_year) / 4 }

// It also gains one at the bottom every ten.
pub fn Singer.range_in(self, year: Year) -> Range {
  // An octave is always left, which is all that the tune needs.
  claim result.width() >= 12

  (young, years) = (@young_range(), year - first_year)
  Range { low: young.low - years / 10, high: young.high - lost_to_age(year) - @strain }
}

pub proof fn high_notes_never_come_back(singer: Singer, earlier: Year, later: Year) {
  claim if earlier <= later { singer.range_in(later).high <= singer.range_in(earlier).high }
  claim if earlier + 4 <= later { singer.range_in(later).high < singer.range_in(earlier).high }
}

pub fn Singer.they(self) -> Str {
  if @voice.is_female { "she" } else { "he" }
}

pub fn Singer.them(self) -> Str {
  if @voice.is_female { "her" } else { "him" }
}

pub fn Singer.their(self) -> Str {
  if @voice.is_female { "her" } else { "his" }
}

test "a voice sinks and narrows" {
  tenor = Singer { name: "Otis", voice: :tenor }
  expect tenor.range_in(1962) == Range { low: 48, high: 70 }
  expect tenor.range_in(1971) == Range { low: 48, high: 68 }
  expect tenor.range_in(1982) == Range { low: 46, high: 65 }
  expect Singer { ..tenor, strain: 3 }.range_in(1982) == Range { low: 46, high: 62 }
}
