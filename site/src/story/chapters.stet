// The twenty years, in order. Each chapter is a scene, and then a performance.
import ../arranging/front { ousted_soloist }
import ../music/song { Song }
import ../people/group { Group }
import ../people/singer { Year }
import ./effect { try_out }
import ./fall
import ./reunion
import ./rise
import ./scene { Scene, foretells }

// A chapter is named for the place where its scene happens. `occasion` is what the singers call it
// afterward, and `venue` is where the song is sung next.
pub table Chapter | year: Year | title: Str                | occasion: Str                       | venue: Str {
  stairwell       | 1962       | "One good microphone"     | "the first session in 1962"         | "The hit single"
  office          | 1963       | "The small print"         | "the contract in 1963"              | "Live at the Regal"
  dressing_room   | 1965       | "Ten minutes to air"      | "the television show in 1965"       | "The Sunday night broadcast"
  bus             | 1967       | "Lovely furniture"        | "the night bus in 1967"             | "The Toledo Armory"
  alley           | 1969       | "The long car"            | "the night of the long car in 1969" | "The second show"
  clinic          | 1972       | "Doctor's orders"         | "the tour of 1972"                  | "The oldies revue"
  diner           | 1974       | "Pie and coffee"          | "the diner in 1974"                 | "The county fair"
  studio          | 1977       | "The white suit"          | "the remake in 1977"                | "The remake"
  lounge          | 1979       | "Soap money"              | "the soap money in 1979"            | "The Airport Motor Inn"
  kitchen         | 1982       | "Five phone numbers"      | "the phone calls in 1982"           | "The rehearsal"
  wings           | 1982       | "Last night at the Regal" | "the reunion"                       | "The reunion concert"
}

pub fn Chapter.scene_for(self, song: Song, group: Group) -> Scene {
  spec script = @script_for(song, group).choices
  claim result.choices.size == script.size
  claim every i, written in script {
    trial = try_out(group, written.effects, @occasion)
    foretells(
      result.choices[i],
      written,
      trial.walked_out,
      ousted_soloist(group, trial.after),
      group,
    )
  }

  scene = @script_for(song, group)
  Scene { ..scene, choices: scene.choices.map(choice => choice.as_offered(group, @occasion)) }
}

// The scene as it's written, before its choices are worded for what they'd really do.
pub fn Chapter.script_for(self, song: Song, group: Group) -> Scene {
  match self {
    :stairwell => rise.stairwell(group)
    :office => rise.small_print(group)
    :dressing_room => rise.television(group)
    :bus => rise.night_bus(song, group, @occasion)
    :alley => fall.solo_offer(group)
    :clinic => fall.doctors_orders(group)
    :diner => fall.pie_and_coffee(group)
    :studio => fall.remake(group, @occasion)
    :lounge => fall.last_check(group)
    :kitchen => reunion.phone_calls(group)
    :wings => reunion.last_night(group)
  }
}
