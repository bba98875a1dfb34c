// People keep saves and links, which hold only a seed, some choices and their sound checks. These
// tests fail if one would come back as another song, group or career. The wording of the scenes is
// free to change.
//
// Each line of golden/links.txt has a link's code, and then the fingerprints of its song, its
// founders and its career. Add lines, but don't rewrite one: someone may be holding that link.
import crc { crc32 }
import test_tabs { css }

import ../arranging/arrangement { arrange }
import ../helpers { open_link, open_saved }
import ../music/lyrics
import ../music/phrase { Note }
import ../music/song { Song }
import ../people/group { Group, Seat, seats }
import ./career { Career }
import ./chapters { Chapter }
import ./playing { linked_career }
import ./saved { Saved, from_code }

const links_file: [u8] = embed "golden/links.txt"

fn kept_lines() -> List<Text> {
  text = links_file.utf8() else panic("the links aren't text")
  text.lines().map(line => "{line}")
}

fn code_in(line: Str) -> Text { line.cut(' ').0 }

fn describe_notes(notes: [Note]) -> Text {
  notes
    .map(note => {
      "{note.syllable.text}:{note.syllable.vowel.name} {note.pitch} {note.start}-{note.end}"
    })
    .join(", ")
}

fn describe_song(song: Song) -> List<Text> {
  [song.title] + song.lines.map(line => {
    chords = line.chords.map(chord => chord.name).join(" ")
    notes = describe_notes(line.melody.notes)
    "{line.section.name}, {chords}, answered by {line.answer?.name else "nobody"}: {notes}"
  })
}

fn describe_founders(group: Group) -> List<Text> {
  singers = seats.map(seat => {
    (singer, range) = (group.singers[seat], group.range(seat))
    looks = "{singer.looks.skin}{singer.looks.hair_color}{singer.looks.hairdo}"
    "{singer.name}, {singer.voice.name} from {range.low} to {range.high}, looks {looks}"
  })

  [group.name] + singers + [describe_moment(group)]
}

// Each singer has their hearts, top note and slights, then ! if ambitious and ~ if gone. Friends
// are joined by + and rivals by /.
fn describe_moment(group: Group) -> Text {
  singers = seats.map(seat => {
    singer = group.singers[seat]
    marks =
      (if singer.is_ambitious() { "!" } else { "" }) + (if singer.is_present() { "" } else { "~" })
    "{singer.goodwill}.{group.range(seat).high}.{singer.slights.size}{marks}"
  })

  var bonds = List<Text>()
  for a in seats {
    for b in seats[a + 1..] {
      if group.feeling(a, b) == :friends { bonds.push("{a}+{b}") }
      if group.feeling(a, b) == :rivals { bonds.push("{a}/{b}") }
    }
  }

  credit = match group.credit {
    :unsettled => "-"
    :shared => "all"
    :sole(seat) => "{seat}"
  }

  soloist = group.soloist.map(seat => "{seat}") else "-"
  "{group.year} {group.style.name} lead {group.lead} solo {soloist} credit {credit} | {singers.join(" ")} | {bonds.join(" ")}"
}

fn describe_career(career: Career) -> List<Text> {
  career.takes.map(made => {
    "{describe_moment(made.group)}{made.walked_out.map(seat => " | {seat} walks out").join("")}"
  })
}

fn fingerprint(lines: [Text]) -> Text { Int(crc32(0, lines.join("\n"))).hex(8) }

// The line of golden/links.txt for a code.
fn line_for(code: Str) -> Text {
  career = linked_career(code)
  song = fingerprint(describe_song(career.song))
  founders = fingerprint(describe_founders(career.founders))
  "{code} song {song} group {founders} career {fingerprint(describe_career(career))}"
}

test "every kept link gives the song, the group and the career that it always has" {
  expect kept_lines().size >= 200
  for line in kept_lines() { expect line_for(code_in(line)) == line }
}

// Every note that each singer has, in each of a career's performances.
fn describe_performances(career: Career) -> List<Text> {
  career.takes
    .flat_map(made => arrange(career.song, made.group).lines)
    .flat_map(sung => sung.phrases.map(phrase => describe_notes(phrase.notes)))
}

// Whoever copies a link is told that it will play this performance. A better arrangement may be
// worth breaking that for, so unlike the file's fingerprints, these can be changed on purpose.
// The last 15 take a choice in 1967 that's only heard because a third singer is drawn in.
test "the first 200 kept links are still sung to the same notes" {
  set_time_limit(120s)
  careers = kept_lines()[..200].map(line => linked_career(code_in(line)))
  sung = careers.map(career => fingerprint(describe_performances(career)))
  expect (fingerprint(sung[..185]), fingerprint(sung[185..])) == ("0b237d40", "53dac1f0")
}

test "so are the next 20, which have sound checks" {
  careers = kept_lines()[200..220].map(line => linked_career(code_in(line)))
  expect fingerprint(careers.map(career => fingerprint(describe_performances(career))))
    == "db9fab47"
}

test "a kept link is written the same way when it's copied again" {
  for code in kept_lines().map(line => code_in(line)) {
    expect linked_career(code).takes.size == Chapter.all.size
    expect from_code(code).map(saved => saved.code()) == code
  }
}

test "between them, the kept links have all the lyrics, and three choices or more in each scene" {
  saves = kept_lines().filter_map(line => from_code(code_in(line)))
  songs = saves.map(saved => Career(saved.seed, []).song)
  expect Set.of(songs.map(song => song.title)).size == lyrics.refrains.size
  openings = songs.map(song => song.lines[0].melody.notes.map(note => note.syllable.text))
  expect Set.of(openings).size == lyrics.verses.size
  expect Chapter.all.map(chapter => Set.of(saves.map(saved => saved.choices[Int(chapter)])).size)
    == [5, 3, 3, 3, 3, 3, 5, 3, 3, 4, 5]
}

// A fingerprint only says that something has changed. This may show what.
test "one kept link, in full" {
  career = linked_career("5-21212010000")
  expect describe_song(career.song)[..2] == [
    "A Day Too Soon",
    "verse, one three four five, answered by middle: Sum-:uh 4 0-6, mer:er 5 6-8, left:eh 7 8-14, its:ih 5 14-16, jack-:aa 4 16-20, et:eh 0 20-24, on:ah -1 24-30, my:eye -1 30-32, chair:eh 0 32-48",
  ]
  expect describe_founders(career.founders) == [
    "The Larkspurs",
    "Teddy, tenor from 47 to 69, looks 511",
    "Gloria, soprano from 57 to 79, looks 402",
    "Marlene, alto from 52 to 74, looks 010",
    "Hollis, baritone from 43 to 65, looks 301",
    "Eugene, bass from 39 to 61, looks 102",
    "1962 doo_wop lead 0 solo - credit - | 4.69.0 4.79.0 4.74.0 4.65.0! 4.61.0 | 1+2",
  ]
  expect describe_career(career) == [
    "1962 doo_wop lead 2 solo - credit - | 2.69.1! 4.79.0 5.74.0 3.65.0! 4.61.0 | 1+2",
    "1963 doo_wop lead 2 solo - credit 2 | 2.69.1! 4.79.0 6.74.0 3.65.0! 2.61.1 | 1+2 2/4",
    "1965 doo_wop lead 2 solo - credit 2 | 0.69.2!~ 4.79.0 6.74.0 3.65.0! 2.61.1 | 0/2 1+2 2/4 | 0 walks out",
    "1967 doo_wop lead 2 solo - credit 2 | 0.68.2!~ 4.78.0 6.73.0 3.64.0! 0.60.2~ | 0/2 1+2 2+3 2/4 | 4 walks out",
    "1969 doo_wop lead 2 solo - credit 2 | 0.68.2!~ 3.78.0~ 6.73.0 1.64.1! 0.60.2~ | 0/2 1+2 2/3 2/4",
    "1972 doo_wop lead 2 solo - credit 2 | 0.67.2!~ 3.77.0~ 4.68.1 2.63.1! 0.59.2~ | 0/2 1+2 2/3 2/4",
    "1974 doo_wop lead 2 solo - credit 2 | 0.66.2!~ 5.76.0 4.67.1 1.62.1! 0.58.2~ | 0/2 1+2 2/3 2/4",
    "1977 disco lead 3 solo - credit 2 | 0.66.2!~ 5.76.0 2.67.2 3.62.1! 0.58.2~ | 0/2 1+2 2/3 2/4",
    "1979 disco lead 3 solo - credit 2 | 0.65.2!~ 5.75.0 6.66.0~ 1.61.2! 0.57.2~ | 1+2",
    "1982 ballad lead 3 solo 3 credit 2 | 0.64.2!~ 5.74.0 6.65.0 3.60.0! 0.56.2~ | 1+2",
    "1982 doo_wop lead 1 solo 3 credit 2 | 0.64.2!~ 5.74.0 6.65.0 3.60.0! 0.56.2~ | 1+2",
  ]
}

// The tests above run as native code, and the page runs as JavaScript.
test "the page gives the same career, from a save and from a link" with test_tabs {
  set_time_limit(120s)
  code = code_in(kept_lines()[each(0, 100, 199)])
  (career, (seed, digits)) = (linked_career(code), code.cut('-'))
  choices = (digits else "").bytes.map(digit => "{Char(digit)}").join(",")
  tab = if each(true, false) {
    open_saved("\{\"seed\":{seed},\"choices\":[{choices}]}")
  } else {
    open_link(code)
  }

  expect tab.texts(css(".cover-group, .cover-title")) == [career.founders.name, career.song.title]
  expect tab.texts(css(".history span"))
    == career.takes.map(made => "{made.question} {made.choice.label}")
  for seat, singer in career.group_after(11).singers {
    expect tab.texts(css(".singer.seat-{seat} h3")) == [singer.name]
    expect tab.count(css(".singer.seat-{seat} .full")) == singer.goodwill
  }
}
