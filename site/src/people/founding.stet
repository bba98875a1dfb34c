// Makes up a new group from a seed.
import random { Rng }

import ./group { Group, by_seat, seats }
import ./singer { Looks, Singer, VoiceType }

const women: List<Text> = [
  "Odessa", "Marlene", "Ruby", "Connie", "Pearl", "Inez", "Loretta", "Bernice", "Gloria", "Faye",
]

const men: List<Text> = [
  "Clyde", "Sal", "Walter", "Desmond", "Eugene", "Hollis", "Teddy", "Amos", "Vernon", "Nico",
]

const group_names: List<Text> = [
  "The Larkspurs", "The Velvet Hours", "The Five Embers", "The Belvederes", "The Night Owls",
  "The Marigolds", "The Fire Escapes", "The Silver Dimes", "The Evening Stars", "The Carousels",
]

pub fn found(seed: Int) -> Group {
  var rng = random.stream(seed, 1)
  (hers, his) = (rng.sample(women, 5), rng.sample(men, 5))
  voices: List<VoiceType> = match rng.below(3) {
    0 => [:tenor, :soprano, :alto, :baritone, :bass]
    1 => [:mezzo, :soprano, :alto, :baritone, :bass]
    else => [:mezzo, :soprano, :tenor, :baritone, :bass]
  }

  (skins, first_hairdo) = (rng.sample([0, 1, 2, 3, 4, 5], 5), rng.below(3))
  singers = by_seat(seat => Singer {
    name: if voices[seat].is_female { hers[seat] } else { his[seat] },
    voice: voices[seat],
    looks: Looks {
      skin: skins[seat],
      hair_color: rng.below(if skins[seat] < 2 { 4 } else { 2 }),
      hairdo: (first_hairdo + seat) % 3,
    },
    offset: rng.between(-1, 1),
  })

  var group = Group { name: group_names[rng.below(group_names.size)], singers }

  give_a_past(edit group, edit rng)
  group
}

// Two of them are old friends, and one of the others has always wanted more.
fn give_a_past(edit group: Group, edit rng: Rng) {
  drawn = rng.sample(seats[1..4], 3)
  group.set_bond(drawn[0], drawn[1], :friends, "school")
  group.singers[drawn[2]].ambition = "the church choir"
}

test "a new group has five different names, one friendship and one dreamer" (seed: u32) {
  group = found(seed)
  expect Set.of(seats.map(seat => group.name_of(seat))).size == 5
  expect group.bonds.count(bond => bond.feeling == :friends) == 1
  expect group.singers.count(singer => singer.is_ambitious()) == 1
  expect group.present() == seats
}

test "a bond is the same from both sides, and remembers when it began" {
  var group = found(1)
  group.set_bond(4, 0, :rivals, "the audition")
  group.set_bond(0, 4, :rivals, "the bus")
  expect group.feeling(0, 4) == :rivals and group.feeling(4, 0) == :rivals
  expect group.bond(0, 4).since == "the audition"
}
