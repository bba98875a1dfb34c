// The scenes of the hard years, from 1969 to 1979.
import ../arranging/casting { leader }
import ../music/style { Style }
import ../people/group { Group, Seat, seats }
import ./effect { Effect, try_out }
import ./scene {
  Choice, Parting, Scene, backer_who, feeling_for_star, hungriest, says, sorest, star_of,
}

pub fn solo_offer(group: Group) -> Scene {
  (star, wanderer) = (star_of(group), hungriest(group))
  loyal = backer_who(group, seat => feeling_for_star(group, seat) != :friends, besides: [wanderer])
  (star_name, wanderer_name, loyal_name) =
    (group.name_of(star), group.name_of(wanderer), group.name_of(loyal))
  them = group.singers[wanderer].them()
  Scene {
    narration: "A long car is idling at the stage door. The man inside has a contract with one name on it, and {wanderer_name} has already packed.",
    speeches: [
      says(star, "There's one top line. There has only ever been one."),
      says(loyal, "If it comes to lawyers, I want no part of it."),
      says(wanderer, "Give me a reason to stay. You know which one."),
    ],
    question: "Somebody is leaving tonight. Who?",
    choices: [
      Choice {
        label: "Carry the suitcase for {wanderer_name}",
        hint: "You lose a voice, and keep a friend.",
        outcome: "You wave {them} off, and go back in to tell the others. Nobody moves the spare microphone.",
        effects: [:delight(wanderer), :leave(wanderer, "left for a solo career in 1969")],
      },
      Choice {
        label: "Offer {wanderer_name} the top line",
        hint: "{star_name} will never stand in the back.",
        outcome: "{wanderer_name} unpacks. {star_name} looks at you for a long moment, and gets into the car instead.",
        effects: [
          :give_lead(wanderer),
          :delight(wanderer),
          :slight(star, "being replaced in 1969"),
          :bond(star, wanderer, :rivals),
          :leave(star, "quit in 1969 rather than sing backing"),
        ],
      },
      Choice {
        label: "Hold {wanderer_name} to the contract",
        hint: "It will work, and {loyal_name} meant it about the lawyers.",
        outcome: "The lawyers win. {loyal_name} leaves a stage outfit folded on a chair, with no note.",
        parting: Parting {
          seat: wanderer,
          hint: "No contract is strong enough, and {loyal_name} will quit over the lawyers.",
          outcome: "The lawyers win, and {wanderer_name} gets into the car anyway. {loyal_name} leaves a stage outfit folded on a chair, with no note.",
        },
        effects: [
          :slight(wanderer, "the lawyers in 1969"),
          :bond(star, wanderer, :rivals),
          :annoy(loyal),
          :leave(loyal, "quit over the lawyers in 1969"),
        ],
      },
    ],
  }
}

pub fn doctors_orders(group: Group) -> Scene {
  star = star_of(group)
  understudy = backer_who(group, seat => feeling_for_star(group, seat) != :rivals)
  (star_name, understudy_name) = (group.name_of(star), group.name_of(understudy))
  Scene {
    narration: "The doctor holds the picture up to the light, and says that {star_name} needs six months of silence. You have ninety dates booked, and you've spent the advance.",
    speeches: [
      says(star, "(whispering) I'm fine."),
      says(understudy, "I do know all the words. I'm only mentioning it."),
    ],
    question: "Who sings the tour?",
    choices: [
      Choice {
        label: "Tell {star_name} to sing through it",
        hint: "Everyone gets paid. Those high notes won't come back.",
        outcome: "You play all ninety. Somewhere around the sixtieth, {star_name} reaches for a note and finds that it has gone.",
        parting: Parting {
          seat: star,
          hint: "Everyone else gets paid. Those high notes won't come back.",
          outcome: "{star_name} gets as far as the first rehearsal, reaches for a note and finds that it has gone. You play all ninety, a voice short.",
        },
        effects: [:strain(star, 4), :slight(star, "the ninety dates in 1972"), :please(understudy)],
      },
      Choice {
        label: "{understudy_name} takes the top line",
        hint: "Just for now, you'll say. {star_name} will spend years trying to win it back.",
        outcome: "{star_name} mimes in the back until {group.singers[star].their()} voice heals. By then the posters have been reprinted, and only the bridge is left.",
        effects: [:give_lead(understudy), :delight(understudy), :give_bridge(star), :spur(star)],
      },
      Choice {
        label: "Cancel half, and slow the song down",
        hint: "It's kind to {star_name}, and hard on the rent.",
        outcome: "At this speed it turns out to have been a sad song all along. {understudy_name} takes a day job.",
        effects: [:restyle(:ballad), :strain(star, 1), :delight(star), :annoy(understudy)],
      },
    ],
  }
}

pub fn pie_and_coffee(group: Group) -> Scene {
  star = star_of(group)
  gone = seats.filter(seat => not group.is_present(seat))
  overlooked = backer_who(group, seat => feeling_for_star(group, seat) == :rivals)
  stayed: List<Seat> = if feeling_for_star(group, overlooked) == :friends {
    []
  } else {
    [overlooked]
  }

  Scene {
    narration: "You can't sleep, so you've made a list on a napkin of everyone you've wronged. Then, one at a time, they come in out of the rain. You only have the nerve to do this once.",
    speeches: (gone + stayed).map(seat => says(seat, grievance(group, seat))),
    question: "Who gets your apology?",
    choices: gone.map(seat => win_back(group, seat, overlooked))
      + stayed.map(seat => make_peace(group, seat, star))
      + [
        Choice {
          label: "Nobody. Order the pie",
          hint: "The moment will pass, and {group.name_of(star)} will see it go.",
          outcome: "It's good pie. {group.name_of(star)} stops waiting for the old days, and asks the drummer to try it another way.",
          parting: Parting {
            seat: star,
            outcome: "It's good pie. {group.name_of(star)} stops waiting for the old days, and the drummer tries it another way for those who are left.",
          },
          effects: [:annoy(star), :restyle(other_pace(group))],
        },
      ],
  }
}

fn grievance(group: Group, seat: Seat) -> Text {
  if group.singers[seat].slights.last() is some(slight) { return "I still think about {slight}." }
  if group.is_present(seat) {
    "I stayed. Nobody ever thanks the one who stayed."
  } else {
    "You could have called, you know. Just once."
  }
}

fn win_back(group: Group, seat: Seat, overlooked: Seat) -> Choice {
  name = group.name_of(seat)
  absence = group.singers[seat].absence else panic("that singer is still here")
  Choice {
    label: "{name}, who {absence}",
    hint: "{name} would come back. {group.name_of(overlooked)} never left, and gets nothing.",
    outcome: "{name} hears you out, finishes your coffee, and asks what time rehearsal is.",
    effects: [:apologize(seat), :rejoin(seat), :annoy(overlooked)],
  }
}

fn make_peace(group: Group, seat: Seat, star: Seat) -> Choice {
  name = group.name_of(seat)
  Choice {
    label: "{name}, who stayed",
    hint: "It would bring {name} close to {group.name_of(star)}, and bring nobody back.",
    outcome: "{name} has waited years for this, and has a speech ready, but just says, \"Oh, all right.\"",
    effects: [:apologize(seat), :bond(seat, star, :friends)],
  }
}

fn other_pace(group: Group) -> Style {
  if group.style == :ballad { :doo_wop } else { :ballad }
}

fn last_resort(group: Group) -> Style {
  if group.style == :disco { :doo_wop } else { :disco }
}

// A stand-in has the top line only until someone with a better right wants it. If `effects` would
// bring that about, they're given it outright. Doing so every time would change kept careers.
fn keeping_lead(
  group: Group,
  star: Seat,
  occasion: Str,
  take effects: List<Effect>,
) -> List<Effect> {
  trial = try_out(group, effects, occasion)
  if leader(trial.after) == star { effects } else { effects + [:give_lead(star)] }
}

pub fn remake(group: Group, occasion: Str) -> Scene {
  (star, fresh) = (star_of(group), hungriest(group))
  (star_name, fresh_name) = (group.name_of(star), group.name_of(fresh))
  Scene {
    narration: "A producer in a white suit believes that your song was always meant for dancing. He'd also like \"a fresher face\" out front, and he's looking at {fresh_name}.",
    speeches: [
      says(star, "It's a love song. It is not an exercise class."),
      says(fresh, "I have already bought the boots."),
    ],
    question: "Do you make the disco record?",
    choices: [
      Choice {
        label: "Yes, with {fresh_name} out front",
        hint: "It's your last chance at the charts, and {star_name} pays for it.",
        outcome: "It reaches number nineteen in Belgium. {star_name} is on the sleeve, behind a fern.",
        parting: Parting {
          seat: star,
          outcome: "It reaches number nineteen in Belgium. Where {star_name} should be on the sleeve, there's a fern.",
        },
        effects: [
          :restyle(:disco),
          :give_lead(fresh),
          :delight(fresh),
          :slight(star, "the disco record in 1977"),
          :bond(star, fresh, :rivals),
        ],
      },
      Choice {
        label: "Yes, but {star_name} keeps the lead",
        hint: "{fresh_name} will have to get noticed from the back.",
        outcome: "{star_name} sings it with tremendous dignity. {fresh_name} wears the boots anyway.",
        parting: Parting {
          seat: fresh,
          hint: "{fresh_name} didn't buy those boots to stand at the back.",
          outcome: "{star_name} sings it with tremendous dignity. {fresh_name} leaves in the boots.",
        },
        effects: keeping_lead(group, star, occasion, [
          :restyle(:disco),
          :annoy(fresh),
          :spur(fresh),
        ]),
      },
      Choice {
        label: "No. Cut it your own way",
        hint: "{star_name} will love you for it. {fresh_name} can't return the boots.",
        outcome: "You use the studio time for a version that nobody asked for. It sells four hundred copies, and it's lovely.",
        effects: [
          :restyle(other_pace(group)),
          :please(star),
          :slight(fresh, "the record you turned down in 1977"),
        ],
      },
    ],
  }
}

pub fn last_check(group: Group) -> Scene {
  (star, tired) = (star_of(group), sorest(group))
  (star_name, tired_name) = (group.name_of(star), group.name_of(tired))
  Scene {
    narration: "There are eleven people in the lounge of the Airport Motor Inn. But a soap company has used the song, and you're holding the first real check in years, with the rights up for renewal.",
    speeches: [
      says(tired, "I have a kid who calls me by my first name. I want to go home."),
      says(star, "One more year. It's about to turn around."),
    ],
    question: "Who gets the money, and the credit?",
    choices: [
      Choice {
        label: "Sign it all over to {tired_name}",
        hint: "One of them goes home happy. {star_name} finishes the tour for nothing.",
        outcome: "{tired_name} reads the check twice, and hugs you hard enough to hurt. The second set goes on without {group.singers[tired].them()}.",
        parting: Parting {
          seat: star,
          hint: "{tired_name} goes home happy, and {star_name} won't finish the tour for nothing.",
        },
        effects: [
          :give_credit(:sole(tired)),
          :apologize(tired),
          :delight(tired),
          :slight(star, "the soap money in 1979"),
          :leave(tired, "went home in 1979"),
        ],
      },
      Choice {
        label: "Mail a fifth to each of the five",
        hint: "Everyone softens a little, wherever they are. {tired_name} still goes.",
        outcome: "You buy five stamps. {tired_name} takes the morning bus, and the song finds a different pace.",
        effects: seats.map(seat => Effect.please(seat)) + [
          :give_credit(:shared),
          :leave(tired, "went home in 1979"),
          :restyle(other_pace(group)),
        ],
      },
      Choice {
        label: "Spend it on one more year",
        hint: "{star_name} gets the year. {tired_name} gets the bridge, and a worn-out voice.",
        outcome: "You change the beat, and give {tired_name} the bridge, as if that were the same as going home. It doesn't turn around.",
        parting: Parting {
          seat: tired,
          hint: "{star_name} gets the year.",
          outcome: "You change the beat, and {tired_name} goes to look up the buses home. It doesn't turn around.",
        },
        effects: [
          :delight(star),
          :restyle(last_resort(group)),
          :give_bridge(tired),
          :strain(tired, 3),
          :slight(tired, "that last year on the road"),
        ],
      },
    ],
  }
}
