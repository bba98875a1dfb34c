import ../people/helpers { quintet, without }

fn after(take group: Group, effects: [Effect]) -> Group {
  for effect in effects { apply(edit group, effect, "today") }
  group
}

test "an apology wins back a slight's worth of goodwill, and ends feuds but not friendships" {
  hurt = after(quintet(), [:slight(1, "the bus"), :bond(1, 0, :rivals), :bond(1, 2, :friends)])
  expect hurt.singers[1].goodwill == 2 and hurt.singers[1].slights == ["the bus"]
  mended = after(hurt, [:apologize(1)])
  expect mended.singers[1] == quintet().singers[1]
  expect mended.feeling(0, 1) == :civil and mended.feeling(1, 2) == :friends
}

test "those who've had enough walk out, until there's only a trio" {
  var group = quintet()
  for seat in 1..5 { group.singers[seat].goodwill = 0 }
  expect walk_outs(edit group, "the bus") == [1, 2]
  expect group.present() == [0, 3, 4] and group.singers[1].absence == "walked out after the bus"
}

test "the call brings back someone who left happy, and loses someone who stayed sore" {
  group = after(without([1]), [:slight(2, "the bus"), :annoy(3), :call_everyone])
  expect group.present() == [0, 1, 3, 4]
}
