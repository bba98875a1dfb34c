// Small pieces of English.
import ../music/song { line_names }

// Joins items as in "a, b and c".
pub fn listed(items: [Text]) -> Text {
  if items.size < 2 { return items.join("") }
  "{items[..items.size - 1].join(", ")} and {items[items.size - 1]}"
}

// Says where in the song something happens, with a space in front, or nothing if it's everywhere.
pub fn extent(lines: [Int]) -> Text {
  missing = List.filled_by(line_names.size, i => i).filter(i => not lines.has(i))
  match missing {
    [] => ""
    [only] => " everywhere but the {line_names[only]}"
    else => " in {listed(lines.map(i => "the {line_names[i]}"))}"
  }
}

pub fn semitones(count: Int) -> Text {
  if count == 1 { "a semitone" } else { "{count} semitones" }
}

expect extent([0, 1, 2, 3, 4]) == "" and extent([0, 1, 3, 4]) == " everywhere but the bridge"
expect extent([0, 2, 3]) == " in the first line, the bridge and the hook"
expect extent([3]) == " in the hook"
