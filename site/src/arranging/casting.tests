import ../people/helpers { quintet, without }
import ../people/sound_check { SoundCheck }

fn parts(group: Group, featured: Part? = none) -> Text {
  cast(group, leader(group), featured).parts.map(part => part?.name else "-").join(" ")
}

test "everyone starts on their own part" { expect parts(quintet()) == "lead high middle low bass" }

test "the old lead takes over the new lead's part, unless they're rivals" {
  var group = Group { ..quintet(), lead: 2 }
  expect parts(group) == "middle high lead low bass"
  group.set_bond(0, 2, :rivals, "today")
  expect parts(group) == "- high lead low bass"
}

test "when the bass leads, the baritone moves down, and a mezzo is too high to replace him" {
  expect parts(Group { ..quintet(), lead: 4 }) == "- high middle bass lead"
}

test "a missing harmony is covered only for the line that it answers" {
  expect parts(without([1]), featured: :low) == "lead - middle low bass"
  expect parts(without([1]), featured: :high) == "lead - high low bass"
}

test "a cover who has aged out of a part leaves it empty" {
  expect parts(Group { ..without([1]), year: 1969 }, featured: :high) == "lead - high low bass"
  expect parts(Group { ..without([1]), year: 1970 }, featured: :high) == "lead - middle low bass"
}

test "someone who's sulking won't cover" {
  var group = without([4])
  expect parts(group) == "lead high middle bass -"
  group.singers[3].goodwill = 1
  expect parts(group) == "lead high middle low -"
}

test "the top line goes to a friend of the one who left" {
  var group = without([0])
  group.set_bond(0, 3, :friends, "school")
  expect leader(group) == 3
}

test "among rivals only the ambitious take the top line, and otherwise it's empty" {
  var group = without([0])
  for seat in seats { group.set_bond(0, seat, :rivals, "today") }
  expect parts(group) == "- high middle low bass"
  group.singers[2].ambition = "birth"
  expect leader(group) == 2
}

test "a singer whose voice has gone below her part moves to one that she can reach" {
  var group = Group { ..without([2]), year: 1982 }
  group.singers[1].strain = 4
  expect parts(group) == "lead middle - low bass"
}

test "a friend of the owner gives up her harmony for the answer, though another has more notes" {
  var group = without([2])
  expect parts(group, featured: :middle) == "lead middle - low bass"
  group.singers[3].offset = 1
  group.set_bond(2, 3, :friends, "school")
  expect parts(group, featured: :middle) == "lead high - middle bass"
}

test "an idle singer covers the answer before a friend is taken off her own part" {
  var group = Group { ..without([2]), lead: 4 }
  group.set_bond(1, 2, :friends, "school")
  expect parts(group, featured: :middle) == "middle high - bass lead"
}

test "someone who could cover either of two harmonies takes the middle one" {
  expect parts(Group { ..without([1, 2]), lead: 4 }) == "middle - - bass lead"
}

fn asking(group: Group, sound_check: SoundCheck) -> Group { Group { ..group, sound_check } }

test "someone whose part is given away is idle, and covers the one that's left" {
  expect parts(asking(quintet(), SoundCheck { high: 2 })) == "lead middle high low bass"
  expect parts(asking(quintet(), SoundCheck { bass: 3 })) == "lead high middle bass low"
}

test "the player's choice is never borrowed, even from their own part" {
  expect parts(asking(without([1]), SoundCheck { middle: 2 }), featured: :high)
    == "lead - middle low bass"
  expect parts(asking(without([4]), SoundCheck { low: 3 })) == "lead high middle low -"
}

test "a rival sings the part that they're named for, and no other" {
  var group = Group { ..quintet(), lead: 2 }
  group.set_bond(0, 2, :rivals, "today")
  expect parts(asking(group, SoundCheck { middle: 0 }), featured: :high)
    == "middle high lead low bass"
  expect parts(asking(group, SoundCheck { low: 4 })) == "- high lead bass low"
}

test "a part is cast as usual in a line where the player's choice has the tune" {
  group = asking(quintet(), SoundCheck { high: 2 })
  expect cast(group, 2, :high) == cast(quintet(), 2, :high)
}

test "no request brings someone back, or stretches their range" {
  expect parts(asking(without([2]), SoundCheck { high: 2, bass: 1 })) == "lead high - low bass"
}
