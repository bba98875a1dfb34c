// The two scenes of 1982: the phone calls, and the last minute before the concert.
import ../people/group { Group, Seat, seats }
import ./effect { reply_to_call }
import ./scene { Choice, Scene, Speech, says }

const acceptances: List<Text> = [
  "I wondered when you'd ask.",
  "I've kept the outfit. Don't ask if it fits.",
  "Let me find a pencil. Yes.",
  "I was humming it when you rang.",
  "Name the day.",
]

pub fn phone_calls(group: Group) -> Scene {
  wavering = seats.filter(seat => reply_to_call(group.singers[seat].goodwill) == :not_yet)
  Scene {
    narration: "The group ended without anyone announcing it. Now the Regal is being pulled down, and they want you for the last night. You sit in the kitchen, and dial five numbers.",
    speeches: seats.map(seat => reply(group, seat)),
    question: if wavering.is_empty() {
      "That's everyone who's coming."
    } else {
      "There's time to drive to one front door. Whose?"
    },
    choices: wavering.map(seat => last_apology(group, seat)) + [
      Choice {
        label: if wavering.is_empty() {
          "Book the rehearsal room"
        } else {
          "Nobody's. Take no for an answer"
        },
        hint: "Whoever said yes will be there.",
        outcome: "You set out five chairs, to be safe, and count it in slowly.",
        effects: [:call_everyone, :restyle(:ballad)],
      },
    ],
  }
}

fn reply(group: Group, seat: Seat) -> Speech {
  singer = group.singers[seat]
  match reply_to_call(singer.goodwill) {
    :yes => says(seat, acceptances[seat])
    :not_yet => match singer.slights.last() {
      some(slight) => says(seat, "After {slight}? No.")
      none => says(seat, "I don't think so. It wore me out.")
    }
    :no_answer => Speech { seat, words: "(It rings and rings.)", is_unseen: true }
  }
}

fn last_apology(group: Group, seat: Seat) -> Choice {
  name = group.name_of(seat)
  Choice {
    label: "Apologize to {name}",
    hint: "Face to face, and with the promise of a solo, it will be enough.",
    outcome: "You say it on the porch, with the light on. {name} lets you get all the way to the end, and then goes to fetch a coat.",
    effects: [:apologize(seat), :give_bridge(seat), :call_everyone, :restyle(:ballad)],
  }
}

pub fn last_night(group: Group) -> Scene {
  present = group.present()
  if present.is_empty() { return empty_house() }
  Scene {
    narration: "The Regal is full, and some of them have brought their children. There are five microphones on the stage, whoever came. The stage manager asks which one gets the spotlight.",
    speeches: present.map(seat => says(seat, last_words(group, seat))),
    question: "For the last time, who sings the top line?",
    choices: present.map(seat => Choice {
      label: "{group.name_of(seat)}, the {group.singers[seat].voice.label}",
      hint: if seat == group.lead {
        "Had it last."
      } else if seat == 0 {
        "Had it first, in the stairwell."
      } else {
        "Has known the words for twenty years."
      },
      outcome: "{group.name_of(seat)} walks into the light. The drummer counts it in at the old tempo.",
      effects: [:give_lead(seat), :restyle(:doo_wop)],
    }),
  }
}

const jitters: List<Text> = [
  "Is it the same key? It can't be the same key.",
  "I can't feel my hands.",
  "It smells exactly the same.",
  "Somebody hold my glasses.",
  "Bom. There, I've warmed up.",
]

fn last_words(group: Group, seat: Seat) -> Text {
  if group.present().size == 1 { return "Just me, then. Well, I know how it goes." }
  jitters[seat]
}

fn empty_house() -> Scene {
  Scene {
    narration: "The Regal is full, and there are five microphones on the stage. You stand in the wings with the drummer, who was paid in advance.",
    speeches: [],
    question: "Nobody came.",
    choices: [
      Choice {
        label: "Raise the curtain anyway",
        hint: "They all know how it goes.",
        outcome: "The drummer counts it in at the old tempo, and plays it all the way through.",
        effects: [:restyle(:doo_wop)],
      },
    ],
  }
}
