// The scenes of the good years, from 1962 to 1967.
import ../arranging/casting { cast }
import ../music/song { Song }
import ../people/group { Group, Seat, seats }
import ./effect { Effect }
import ./scene { Choice, Parting, Scene, backer_who, feeling_for_star, hungriest, says, star_of }

pub fn stairwell(group: Group) -> Scene {
  dreamer = hungriest(group)
  ally = backer_who(group, _ => true, besides: [dreamer])
  Scene {
    narration: "You found them singing in a stairwell, for the echo. Now you've pawned your watch for one hour in a studio, and there's one microphone that works.",
    speeches: [
      says(0, "I've always sung it. It's in my key."),
      says(dreamer, "It's in your key because nobody ever asked for mine."),
      says(4, "I'm only saying that a bass has never been tried."),
    ],
    question: "Who sings the top line?",
    choices: seats.map(seat => if seat == 0 {
      keep_lead(group, dreamer, ally)
    } else {
      new_lead(group, seat, dreamer)
    }),
  }
}

fn keep_lead(group: Group, dreamer: Seat, ally: Seat) -> Choice {
  name = group.name_of(0)
  Choice {
    label: "{name}, the {group.singers[0].voice.label}",
    hint: "As it's always been. {group.name_of(dreamer)} will be disappointed.",
    outcome: "{name} gets it in one take, with {group.name_of(ally)} leaning in to share the microphone. By August it's on every radio on the block.",
    effects: [:give_lead(0), :please(0), :annoy(dreamer), :bond(0, ally, :friends)],
  }
}

fn new_lead(group: Group, seat: Seat, dreamer: Seat) -> Choice {
  (name, first) = (group.name_of(seat), group.name_of(0))
  envy: List<Effect> = if seat == dreamer { [] } else { [:annoy(dreamer)] }
  Choice {
    label: "{name}, the {group.singers[seat].voice.label}",
    hint: if seat == dreamer {
      "Wants it badly. {first} won't forget."
    } else {
      "A surprise, and both {first} and {group.name_of(dreamer)} will mind."
    },
    outcome: "{name} steps up, and {first} steps back without a word. By August it's on every radio on the block.",
    effects: envy
      + [:give_lead(seat), :please(seat), :slight(0, "losing the top line in 1962"), :spur(0)],
  }
}

pub fn small_print(group: Group) -> Scene {
  star = star_of(group)
  writer = backer_who(
    group,
    seat => not group.singers[seat].is_ambitious() and feeling_for_star(group, seat) == :civil,
  )
  other = backer_who(group, seat => feeling_for_star(group, seat) == :civil, besides: [writer])
  (star_name, writer_name, other_name) =
    (group.name_of(star), group.name_of(writer), group.name_of(other))
  Scene {
    narration: "The record is at number four, and the label needs a name for the small print under the title. Whoever goes there gets paid for life.",
    speeches: [
      says(writer, "I wrote it on a laundry ticket. I still have the ticket."),
      says(other, "We all put something in."),
      says(star, "It was a laundry ticket until I sang it."),
    ],
    question: "Who gets the credit?",
    choices: [
      Choice {
        label: "{writer_name}, who wrote it",
        hint: "It's the truth, and it may go to {group.singers[writer].their()} head.",
        outcome: "{writer_name} buys six copies just to read the label, and starts having ideas about the long notes.",
        effects: [:give_credit(:sole(writer)), :delight(writer), :spur(writer), :annoy(star)],
      },
      Choice {
        label: "{star_name}, who sold it",
        hint: "The label would like that. {writer_name} would not.",
        outcome: "{star_name} signs. {writer_name} folds the laundry ticket very small, and puts it away.",
        effects: [
          :give_credit(:sole(star)),
          :delight(star),
          :slight(writer, "the credit in 1963"),
          :bond(writer, star, :rivals),
        ],
      },
      Choice {
        label: "All five of them",
        hint: "A fifth each is less than two of them expect.",
        outcome: "The names barely fit. {other_name} takes {star_name} out to spend the first check, and they come home at dawn, inseparable.",
        effects: [
          :give_credit(:shared),
          :annoy(writer),
          :annoy(star),
          :please(other),
          :bond(other, star, :friends),
        ],
      },
    ],
  }
}

pub fn television(group: Group) -> Scene {
  star = star_of(group)
  hopeful = backer_who(
    group,
    seat => group.singers[seat].is_ambitious() and feeling_for_star(group, seat) != :rivals,
  )
  shy = backer_who(group, seat => not group.singers[seat].is_ambitious(), besides: [hopeful])
  (star_name, hopeful_name, shy_name) =
    (group.name_of(star), group.name_of(hopeful), group.name_of(shy))
  is_show_off = group.singers[hopeful].is_ambitious()
  Scene {
    narration: "It's ten minutes to air, with thirty million watching. The director has a second camera, and wants a second face for the bridge.",
    speeches: [
      says(hopeful, "One line. My mother has borrowed a television."),
      says(shy, "Don't look at me. Well, you could look a little."),
      says(star, "Nobody tunes in to see the song passed around."),
    ],
    question: "Who gets the solo?",
    choices: [
      Choice {
        label: "Give {hopeful_name} the bridge",
        hint: if is_show_off {
          "It might be enough to stop the showing off."
        } else {
          "It's only one line, and it would mean the world."
        },
        outcome: if is_show_off {
          "{hopeful_name} gets nine syllables in close-up, and for once has nothing left to prove."
        } else {
          "{hopeful_name} gets nine syllables in close-up, and the whole street sees it."
        },
        effects: [:give_bridge(hopeful), :delight(hopeful), :settle(hopeful), :annoy(star)],
      },
      Choice {
        label: "Surprise {shy_name} with it",
        hint: "{hopeful_name} will have to stand there and smile.",
        outcome: "The mail comes in sacks, and all of it is for {shy_name}. {hopeful_name} has to carry it upstairs.",
        parting: Parting {
          seat: hopeful,
          hint: "{hopeful_name} won't stand there and smile.",
          outcome: "The mail comes in sacks, and all of it is for {shy_name}. {hopeful_name} doesn't stay to carry it upstairs.",
        },
        effects: [
          :give_bridge(shy),
          :delight(shy),
          :spur(shy),
          :slight(hopeful, "the solo in 1965"),
          :bond(hopeful, shy, :rivals),
        ],
      },
      Choice {
        label: "Keep the camera on {star_name}",
        hint: "One face sells records, and makes an enemy.",
        outcome: "{star_name} is magnificent. {hopeful_name} has to telephone home, and tell them to give the television back.",
        effects: [
          :please(star),
          :slight(hopeful, "the solo in 1965"),
          :bond(hopeful, star, :rivals),
        ],
      },
    ],
  }
}

pub fn night_bus(song: Song, group: Group, occasion: Str) -> Scene {
  star = star_of(group)
  hurt = backer_who(group, seat => feeling_for_star(group, seat) == :rivals)
  witness = backer_who(group, seat => feeling_for_star(group, seat) == :civil, besides: [hurt])
  (star_name, hurt_name, witness_name) =
    (group.name_of(star), group.name_of(hurt), group.name_of(witness))

  // These two are only drawn in if a choice wouldn't be heard. The first has no friend in the
  // star's circle, or they might be singing the star's words already.
  circle = seats.filter(seat => seat == star or feeling_for_star(group, seat) == :friends)
  outsider = backer_who(
    group,
    seat => circle.all(member => group.feeling(seat, member) == :civil),
    besides: [hurt],
  )
  bystander = next_rival(group, star, hurt, witness, occasion)
  Scene {
    narration: "It's three in the morning, somewhere in Ohio. {star_name} told a magazine that the others are \"lovely furniture\", and {hurt_name} has thrown {group.singers[star].their()} best shoes out of the window.",
    speeches: [
      says(hurt, "Furniture! I have been holding you up for five years."),
      says(witness, "That is what furniture does."),
      says(star, "Those were Italian."),
    ],
    question: "Who gets the apology?",
    choices: [
      Choice {
        label: "{star_name} apologizes to {hurt_name}",
        hint: "It could mend everything between them, and {star_name} will blame you.",
        outcome: "It takes forty miles. By Toledo they're sharing a blanket, and agreeing that it's all your fault.",
        effects: [
          :apologize(hurt),
          :bond(star, hurt, :friends),
          :slight(star, "being made to apologize in 1967"),
        ],
      }.made_heard(
        song,
        group,
        occasion,
        :bond(star, outsider, :friends),
        "{group.name_of(outsider)} thinks so too, and {star_name} makes room under the blanket.",
      ),
      Choice {
        label: "{hurt_name} apologizes to {star_name}",
        hint: "You need your lead happy, and in shoes.",
        outcome: "{hurt_name} says the words, and moves to the back of the bus. {witness_name} takes the empty seat beside {star_name}.",
        parting: Parting {
          seat: hurt,
          outcome: "{hurt_name} says the words, and gets off at the next stop. {witness_name} takes the empty seat beside {star_name}.",
        },
        effects: [
          :please(star),
          :slight(hurt, "being made to apologize in 1967"),
          :bond(star, hurt, :rivals),
          :bond(star, witness, :friends),
        ],
      },
      Choice {
        label: "Pretend to be asleep",
        hint: "Neither will thank you, and {witness_name} sees an opening.",
        outcome: "Nobody apologizes. With those two not speaking, {witness_name} notices how much room there is in the song.",
        effects: [:annoy(star), :annoy(hurt), :bond(star, hurt, :rivals), :spur(witness)],
      }.made_heard(
        song,
        group,
        occasion,
        :bond(star, bystander, :rivals),
        "By dawn {group.name_of(bystander)} has read the magazine too, and isn't speaking to {star_name} either.",
      ),
    ],
  }
}

// Who else falls out with the star. After a sound check, that can leave them or the witness with
// nothing to sing, and it's then the witness.
fn next_rival(group: Group, star: Seat, hurt: Seat, witness: Seat, occasion: Str) -> Seat {
  bystander =
    backer_who(group, seat => feeling_for_star(group, seat) != :rivals, besides: [hurt, witness])
  var feuding = copy group
  feuding.set_bond(star, bystander, :rivals, occasion)
  casting = cast(feuding, star, none)
  if casting.is_backing(bystander) and casting.is_backing(witness) { bystander } else { witness }
}
