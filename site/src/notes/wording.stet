// Small pieces of English.
import ../music/song { line_names }

pub const every_line: List<Int> = List.filled_by(line_names.size, i => i)

// Joins items as in "a, b and c".
pub fn listed(items: [Text]) -> Text {
  if items.size < 2 { return items.join("") }
  "{items[..items.size - 1].join(", ")} and {items[items.size - 1]}"
}

pub fn named_lines(lines: [Int]) -> Text { listed(lines.map(i => "the {line_names[i]}")) }

// Says where in the song something happens, with a space in front, or nothing if it's everywhere.
pub fn extent(lines: [Int]) -> Text {
  missing = every_line.filter(i => not lines.has(i))
  match missing {
    [] => ""
    [only] => " everywhere but the {line_names[only]}"
    else => " in {named_lines(lines)}"
  }
}

// The same, for a note on just some of the lines in which something happens. It can't say
// "everywhere but", since that would deny the others.
pub fn partial_extent(lines: [Int], all: [Int]) -> Text {
  if lines == all { extent(lines) } else { " in {named_lines(lines)}" }
}

pub fn semitones(count: Int) -> Text {
  if count == 1 { "a semitone" } else { "{count} semitones" }
}

expect extent([0, 1, 2, 3, 4]) == "" and extent([0, 1, 3, 4]) == " everywhere but the bridge"
expect extent([0, 2, 3]) == " in the first line, the bridge and the hook"
expect extent([3]) == " in the hook"
expect partial_extent([0, 1, 3, 4], [0, 1, 3, 4]) == " everywhere but the bridge"

expect partial_extent([0, 1, 3, 4], [0, 1, 2, 3, 4])
  == " in the first line, the second line, the hook and the ending"
