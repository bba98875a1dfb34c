// The twenty years, in order. Each chapter is a scene, and then a performance.
import ../people/group { Group }
import ../people/singer { Year }
import ./rise
import ./scene { Scene }

// A chapter is named for the place where its scene happens. `occasion` is what the singers call it
// afterward, and `venue` is where the song is sung next.
pub table Chapter | year: Year | title: Str            | occasion: Str                 | venue: Str {
  stairwell       | 1962       | "One good microphone" | "the first session in 1962"   | "The hit single"
  office          | 1963       | "The small print"     | "the contract in 1963"        | "Live at the Regal"
  dressing_room   | 1965       | "Ten minutes to air"  | "the television show in 1965" | "The Sunday night broadcast"
  bus             | 1967       | "Lovely furniture"    | "the night bus in 1967"       | "The Toledo Armory"
}

pub fn Chapter.scene_for(self, group: Group) -> Scene {
  match self {
    :stairwell => rise.stairwell(group)
    :office => rise.small_print(group)
    :dressing_room => rise.television(group)
    :bus => rise.night_bus(group)
  }
}
