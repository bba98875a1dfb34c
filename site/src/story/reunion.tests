import ./effect { carry_out }

fn who_comes(take group: Group, choice: Choice) -> List<Seat> {
  expect carry_out(edit group, choice.effects, "the calls") == []
  group.present()
}

test "three hearts bring a singer, one or two need the apology, and none can't have it" (
  group: Group,
) {
  choices = phone_calls(group).choices
  wavering = seats.filter(seat => group.singers[seat].goodwill is 1 | 2)
  expect choices.size == wavering.size + 1
  for i, choice in choices {
    expect who_comes(group, choice)
      == seats.filter(seat => group.singers[seat].goodwill >= 3 or wavering.get(i) == seat)
    if wavering.get(i) is some(seat) { expect choice.label == "Apologize to {group.name_of(seat)}" }
  }
}
