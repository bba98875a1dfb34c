// The five singers at one moment, with what lies between them and what the player has decided.
import ../music/part { Part }
import ../music/pitch { Range }
import ../music/style { Style }
import ./singer { Singer, Year, first_year }
import ./sound_check { SoundCheck }

// A singer is known by their seat, which says what they sang when the group began.
pub type Seat = Int where 0 <= it < 5

pub const seats: List<Seat> = [0, 1, 2, 3, 4]

pub fn by_seat<T>(make: fn(Seat) -> T) -> [T; 5] { [make(0), make(1), make(2), make(3), make(4)] }

pub type Feeling = rivals | civil | friends

// `since` finishes the sentence "They've been friends since …".
pub data Bond { feeling: Feeling = :civil, since: Text = "" }

pub type Credit = unsettled | shared | sole(Seat)

// `bonds` has a place for each pair of seats. `soloist` has been promised the bridge. A sound check
// holds for one performance, so a group that's backstage has none.
pub data Group {
  name: Text,
  singers: [Singer; 5],
  bonds: [Bond; 25] = [Bond {}; 25],
  year: Year = first_year,
  lead: Seat = 0,
  soloist: Seat? = none,
  credit: Credit = :unsettled,
  style: Style = :doo_wop,
  sound_check: SoundCheck = SoundCheck {},
}

pub fn Group.with_sound_check(self, sound_check: SoundCheck) -> Group {
  // Other claims lean on this function, so this one pins it down.
  claim identical(result, Group { ..self, sound_check })

  Group { ..self, sound_check }
}

pub fn Group.their_way(self) -> Group { @with_sound_check(SoundCheck {}) }

fn pair_index(a: Seat, b: Seat) -> Int { min(a, b) * 5 + max(a, b) }

pub fn Group.bond(self, a: Seat, b: Seat) -> read Bond { @bonds[pair_index(a, b)] }

pub fn Group.feeling(self, a: Seat, b: Seat) -> Feeling {
  if a == b { :civil } else { @bonds[pair_index(a, b)].feeling }
}

pub fn Group.set_bond(edit self, a: Seat, b: Seat, feeling: Feeling, since: Str) {
  // Both of them feel it, and nothing changes between any other two.
  claim if a != b { @feeling(a, b) == feeling and @feeling(b, a) == feeling }
  claim every c: Seat {
    every d: Seat {
      if (c, d) != (a, b) and (c, d) != (b, a) { @feeling(c, d) == old @feeling(c, d) }
    }
  }

  if @feeling(a, b) != feeling { @bonds[pair_index(a, b)] = Bond { feeling, since } }
}

pub fn Group.name_of(self, seat: Seat) -> Text { @singers[seat].name }

pub fn Group.range(self, seat: Seat) -> Range {
  // Every claim about range means this one, so it's stated here as the README gives it.
  spec singer = @singers[seat]
  spec first_low = singer.voice.lowest + singer.offset
  claim result.low == first_low - (@year - 1962) / 10
  claim result.high == first_low + 22 - (@year - 1962) / 4 - singer.strain

  @singers[seat].range_in(@year)
}

pub fn Group.is_present(self, seat: Seat) -> Bool {
  claim result == (@singers[seat].absence is none)

  @singers[seat].is_present()
}

pub fn Group.present(self) -> List<Seat> { seats.filter(seat => @is_present(seat)) }

// Whoever has been promised the bridge, unless they've gone.
pub fn Group.present_soloist(self) -> Seat? {
  seat = try @soloist
  if @is_present(seat) { seat } else { none }
}

// Whose part this is. The top line is the player's to give, and the others stay with their seats.
pub fn Group.owner(self, part: Part) -> Seat {
  match part {
    :lead => @lead
    :high => 1
    :middle => 2
    :low => 3
    :bass => 4
  }
}

// Where a singer stands, from -2 on the left to 2 on the right. Whoever's given the top line
// changes places with the first lead, in the middle.
pub fn Group.spot(self, seat: Seat) -> Int {
  usual = [0, -2, -1, 1, 2]
  if seat == @lead { 0 } else if seat == 0 { usual[@lead] } else { usual[seat] }
}
