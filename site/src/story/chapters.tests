import ./playing { linked_career }
import ./scene { Choice }

// The choices that are offered after the performance that a link shows.
fn choices_after(code: Str) -> List<Choice> {
  career = linked_career(code)
  chapter = career.next_chapter() else panic("that career is over")
  chapter.scene_for(career.group_before(chapter)).choices
}

test "holding someone to a contract doesn't work if she'll walk out" {
  choices = choices_after("6-2221")
  expect choices[2].label == "Hold Connie to the contract"
  expect choices.map(choice => choice.hint) == [
    "You lose a voice, and keep a friend.",
    "Marlene will never stand in the back.",
    "No contract is strong enough, and Desmond will quit over the lawyers. Connie will walk out.",
  ]
}

test "someone who'll walk out isn't promised the bridge" {
  choice = choices_after("9-12022110")[2]
  expect choice.label == "Spend it on one more year"
  expect choice.hint == "Odessa gets the year. Pearl will walk out."
  expect linked_career("9-120221102").takes[8].choice.outcome
    == "You change the beat, and Pearl goes to look up the buses home. It doesn't turn around."
}
