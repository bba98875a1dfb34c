// A singer's head, drawn around the origin. Its colors are in figures.css.
import ../music/syllable { Vowel }
import ../people/group { Group, Seat }
import ../people/singer { Singer, Year, first_year }
import ../synth/mouth { opening_shape }

pub type Mood = glad | level | sore

pub fn mood_of(singer: Singer) -> Mood {
  if singer.goodwill >= 4 { :glad } else if singer.goodwill == 3 { :level } else { :sore }
}

// Gives everything inside it one singer's colors, at their age.
pub view Colored(group: Group, seat: Seat, children: view()) {
  live looks = group.singers[seat].looks

  <g class="seat-{seat} skin-{@looks.skin} hair-{@looks.hair_color} gray-{(group.year - first_year) / 5}">
    children()
  </g>
}

pub view Portrait(group: Group, seat: Seat) {
  <svg
    class="portrait"
    class.gone={not group.is_present(seat)}
    viewBox="-56 -64 112 112"
    aria-hidden="true"
  >
    <Colored group={group} seat={seat}>
      <rect class="tint" x="-56" y="-64" width="112" height="112"/>
      <ellipse class="cloth" cy="62" rx="44" ry="28"/>
      <Head singer={group.singers[seat]} year={group.year} mood={mood_of(group.singers[seat])}/>
    </Colored>
  </svg>
}

// `gaze` turns the face to the left or the right, from -1 to 1.
pub view Head(singer: Singer, year: Year, mood: Mood, vowel: Vowel? = none, gaze: Int = 0) {
  live hairdo = hairdo_of(singer, year)

  <path class="hair" d={@hairdo.back}/>
  <rect class="skin shaded" x="-8" y="20" width="16" height="22" rx="6"/>
  <ellipse class="skin shaded" cy="3" rx="31" ry="7"/>
  <ellipse class="skin" rx="26" ry="30"/>
  <path class="hair" d={@hairdo.front}/>
  if singer.voice.is_female { <path class="earrings" d="M-28 13v.1M28 13v.1"/> }
  <g class="face" style.translate="{gaze * 5}px 0">
    <Eyes mood={mood} are_shut={vowel is not none and mood != :sore}/>
    <path class="line faint" d="M0 2q4 6-1 7"/>
    if year >= 1977 {
      <path class="line faint" d="M-13 11q-3 4-2 8M13 11q3 4 2 8"/>
    }
    if year >= 1979 and singer.looks.hairdo == 1 {
      <path class="spectacles" d="M-3-2h6M-3-2a8 7 0 1 0 0 .1M3-2a8 7 0 1 1 0 .1"/>
    }
    <Mouth mood={mood} vowel={vowel}/>
    if year >= 1969 and not singer.voice.is_female and singer.looks.hairdo != 1 {
      <path class="hair" d="M0 9q10-2 14 7q-8-4-14-3q-6-1-14 3q4-9 14-7"/>
    }
  </g>
}

view Eyes(mood: Mood, are_shut: Bool) {
  if are_shut {
    <path class="line" d="M-15-2q5 4 9 0M6-2q4 4 9 0"/>
  } else {
    <path class="whites" d="M-11.5-2h2M9.5-2h2"/>
    <path class="pupils" d="M-10.5-2v.1M10.5-2v.1"/>
  }
  <path
    class="line"
    d={if mood == :sore { "M-17-12l11 4M17-12l-11 4" } else { "M-16-10q5-4 10-1M16-10q-5-4-10-1" }}
  />
}

// A singing mouth takes its size from the same resonances that make the vowel's sound.
view Mouth(mood: Mood, vowel: Vowel?) {
  match vowel {
    some(:mm) => <path class="line" d="M-5 18h10"/>
    some(sung) => {
      shape = opening_shape(sung)
      <ellipse class="mouth" cy="19" rx={2.0 + shape.second / 280.0} ry={shape.first / 90.0}/>
    }
    none => <path class="line" d={resting_mouth(mood)}/>
  }
}

table resting_mouth(mood: Mood) -> Str {
  :glad  => "M-8 16q8 8 16 0"
  :level => "M-7 18q7 2 14 0"
  :sore  => "M-7 20q7-5 14 0"
}

// Each has a shape behind the head, and one over the forehead.
table Hairdo | back: Str                                         | front: Str {
  beehive    | "M-29 4C-44-30-26-66 0-66S44-30 29 4Z"            | "M-27-2C-30-40 30-40 27-2Q20-16 8-21Q-10-12-27-2"
  flip       | "M-44 20Q-32 22-34-6C-36-52 36-52 34-6Q32 22 44 20Q40 36 20 32H-20Q-40 36-44 20" | "M-28 0C-32-44 32-44 28 0Q24-12 22-17Q0-13-22-17Q-24-12-28 0"
  bun        | "M-15-44a15 14 0 1 1 30 0q0 10-15 12q-15-2-15-12" | "M-28 2C-36-48 36-48 28 2Q22-18 0-23Q-22-18-28 2"
  halo       | "M-30 22A45 45 0 1 1 30 22Z"                      | "M-27-4C-30-42 30-42 27-4Q22-21 0-21T-27-4"
  long       | "M-36 52Q-38 10-33-12C-28-48 28-48 33-12Q38 10 36 52Q26 56 16 50V20H-16V50Q-26 56-36 52" | "M-28 6C-34-46 34-46 28 6Q20-14 0-25Q-20-14-28 6"
  quiff      | "M-27 0C-34-44 34-44 27 0Z"                       | "M-27-2C-34-30-24-48 4-48C30-52 36-30 27-2L22-17Q0-25-22-17Z"
  crop       | "M-27 0C-32-46 32-46 27 0Z"                       | "M-27-2C-32-46 32-46 27-2L21-19Q0-23-21-19Z"
  parting    | "M-28 0C-34-48 34-48 28 0Z"                       | "M-27-1C-36-48 36-50 27-1Q24-16 14-23Q-4-14-22-16Z"
  shag       | "M-33 22C-46-58 46-58 33 22Q0 30-33 22"           | "M-27 14C-40-52 40-52 27 14L22 12L21-15Q0-24-21-15L-22 12Z"
  receding   | "M-28 4Q-34-18-22-24H22Q34-18 28 4Z"              | "M-27 2Q-31-16-20-23Q-20-10-27 2M27 2Q31-16 20-23Q20-10 27 2"
}

// Everyone's hair follows the fashion, and some of it falls out.
fn hairdo_of(singer: Singer, year: Year) -> Hairdo {
  choices: List<Hairdo> = match (singer.voice.is_female, year) {
    (true, 1969..=1979) => [:halo, :long, :flip]
    (true, 1980..=1982) => [:bun, :flip, :halo]
    (true, _) => [:beehive, :flip, :bun]
    (false, 1969..=1979) => [:shag, :halo, :parting]
    (false, 1980..=1982) => [:parting, :crop, :receding]
    (false, _) => [:quiff, :crop, :parting]
  }

  choices[singer.looks.hairdo.floor_mod(3)]
}
