// The sound check beside the latest performance: its key, its parts, and what they'll cost.
import icons { Icon }
import widgets/menus

import ../arranging/casting { is_willing }
import ../arranging/front { Direction, next_key, their_tonic }
import ../arranging/requests { Refusal, does_favor, favors_in, key_to_ask }
import ../drawing/head { Portrait }
import ../music/part { Part, backing_parts }
import ../music/pitch { key_name, octave }
import ../notes/wording { listed }
import ../people/group { Group, Seat, seats }
import ../people/sound_check { SoundCheck }
import ../state/decisions
import ../state/game
import ../state/screen
import ../story/career { Take }
import ../story/chapters { Chapter }
import ../story/consequences { Consequences, Reaction }
import ../story/last_time { Omission, foreseen, last_time, omissions, repeated }

// The way in, and what the sound check has cost so far.
pub view SoundCheckOffer(shown: Take) {
  <div class="actions offer">
    <button id="sound-check" on.click={decisions.begin_sound_check()}>
      <Icon name={icons.sliders_horizontal}/>"Sound check"
    </button>
    <FavorsLeft/>
  </div>
  <Forecast shown={shown}/>
}

pub view SoundCheckControls(shown: Take) {
  live idle = shown.group.present()
    .filter(seat => screen.arrangement.lines.all(sung => sung.casting.parts[seat] is none))

  <section class="sound-check" aria-label="The sound check">
    <p class="kicker">"{shown.chapter.year} · {shown.chapter.venue}"</p>
    <header><h2 id="heading" tabindex="-1">"Sound check"</h2><FavorsLeft/></header>
    <div class="controls">
      <span>"Key"</span>
      <KeySteps group={shown.group}/>
      for part in backing_parts {
        <span aria-hidden="true">{part.label}</span>
        <SingerPicker group={shown.group} part={part}/>
      }
    </div>
    <div class="actions">
      <button class="primary" on.click={decisions.end_sound_check()}>"Done"</button>
      <button
        aria-disabled={shown.group.sound_check.is_empty()}
        on.click={decisions.check_sound(SoundCheck {})}
      >
        "Clear"
      </button>
      if last_time(game.career) is some(earlier) {
        <SameAsLastTime earlier={earlier} group={shown.group}/>
      }
      <p class="idle" role="status">
        if not @idle.is_empty() {
          "{listed(@idle.map(seat => shown.group.name_of(seat)))} {if @idle.size == 1 { "is" } else { "are" }} silent."
        }
      </p>
    </div>
    <Forecast shown={shown}/>
  </section>
}

view SameAsLastTime(earlier: Take, group: Group) {
  live granted = repeated(game.career, earlier.group.sound_check)

  <div class="repeat">
    <button aria-describedby="last-time repeat-terms" on.click={decisions.check_sound(@granted)}>
      "Same as last time"
    </button>
    <p id="last-time">"{earlier.chapter.year}: {earlier.chapter.venue}"</p>
    <ul id="repeat-terms">
      if @granted != group.sound_check { <Costs outcome={foreseen(game.career, @granted)}/> }
      for i, omission in omissions(game.career, earlier.group.sound_check) key i {
        <li class="omission">{omission_words(group, omission)}</li>
      }
    </ul>
  </div>
}

fn omission_words(group: Group, omission: Omission) -> Text {
  match omission {
    :key(tonic, reason, namesake) => {
      why = match reason {
        :no_lead => "nobody has the top line"
        :too_high(lead) => "that {key_name(tonic)} is too high for {group.name_of(lead)}"
        :too_low(lead) => "that {key_name(tonic)} is too low for {group.name_of(lead)}"
        :no_bridge(soloist) => "{group.name_of(soloist)} can't sing the bridge in {key_name(tonic)}"
      }

      refusal = "Can't repeat the key: {why}."
      other = namesake else return refusal
      "{refusal} The {key_name(tonic)} that's in reach is {octaves_away(tonic, other)}."
    }
    :singer(seat, part, :no_favor_left) =>
      "Can't repeat the {part.label}: you haven't enough favors for {group.name_of(seat)}."
    :singer(seat, part, reason) =>
      "Can't repeat the {part.label}: {group.name_of(seat)} {refusal_words(reason)}."
  }
}

fn octaves_away(from: Int, to: Int) -> Text {
  distance = match (to - from).abs() / octave {
    1 => "an octave"
    2 => "two octaves"
    count => "{count} octaves"
  }

  "{distance} {if to > from { "higher" } else { "lower" }}"
}

// What a sound check would take, in favors, hearts and voices.
view Costs(outcome: Take) {
  live favors = favors_in(outcome.group)

  if @favors > 0 {
    <li class="cost">"Costs {if @favors == 1 { "a favor" } else { "{@favors} favors" }}"</li>
  }
  for seat in seats {
    name = outcome.group.name_of(seat)
    if outcome.consequences.overworked == seat {
      <li class="cost loss"><Icon name={icons.triangle_alert}/>"Costs {name} a semitone"</li>
    }
    if outcome.consequences.hearts(seat) < 0 {
      <li class="cost loss"><Icon name={icons.heart_crack}/>"Costs {name} a heart"</li>
    }
  }
}

view FavorsLeft() {
  live left = game.career.favors_left()

  <p class="favors" role="status">
    <Icon name={icons.handshake}/>
    if @left == 0 { "No favors left" } else { "{@left.with_noun("favor", "favors")} left" }
  </p>
}

view KeySteps(group: Group) {
  live usual = their_tonic(game.career.song, group)

  <div class="key-steps" role="group" aria-label="Key">
    <KeyStep group={group} direction={:lower}><Icon name={icons.arrow_down}/>"Lower"</KeyStep>
    <p role="status">
      <b>{key_name(screen.arrangement.tonic)}</b>
      if screen.arrangement.tonic != @usual { <small>" from {key_name(@usual)}"</small> }
    </p>
    <KeyStep group={group} direction={:higher}><Icon name={icons.arrow_up}/>"Higher"</KeyStep>
  </div>
}

// A button that was really disabled at the last key would drop the keyboard's focus.
view KeyStep(group: Group, direction: Direction, children: view()) {
  live next = next_key(game.career.song, group, screen.arrangement.tonic, direction)

  fn step() {
    if @next is none { return }
    tonic = key_to_ask(game.career.song, group, @next)
    decisions.check_sound(SoundCheck { ..group.sound_check, tonic })
  }

  <button aria-disabled={@next is none} on.click={step()}>children()</button>
}

view SingerPicker(group: Group, part: Part) {
  live named = group.sound_check.singer_of(part)

  fn pick(singer: Seat?) {
    decisions.check_sound(group.sound_check.naming(part, singer))
  }

  <menus.Select class="picker" aria-label="Singer for the {part.label}" popup_class="singers">
    view label() {
      match @named {
        some(seat) => {
          <b class="named seat-{seat}">{group.name_of(seat)}</b>
          if does_favor(group, seat) { <span class="cost">"For a favor"</span> }
        }
        none => <span class="theirs">"Up to them: {singers_of(group, part)}"</span>
      }
    }
    <menus.Option selected={@named is none} on.click={pick(none)}>"Leave it to them"</menus.Option>
    for seat in seats {
      refusal = game.career.refusal(seat, part)
      <menus.Option
        data-singer={group.name_of(seat)}
        selected={@named == seat}
        disabled={refusal is not none}
        on.click={pick(seat)}
      >
        <Portrait group={group} seat={seat}/>
        <b>{group.name_of(seat)}</b>
        if refusal is some(reason) {
          <small>" {refusal_words(reason)}"</small>
        } else if not is_willing(group, seat, part) {
          <small>" {reluctance(group, seat, part)} "</small>
          <span class="cost">"Costs a favor"</span>
        }
      </menus.Option>
    }
  </menus.Select>
}

// Whoever has a part as things stand, which may change from line to line.
fn singers_of(group: Group, part: Part) -> Text {
  names = screen.arrangement.lines.map(
    sung => sung.casting.singer_of(part).map(seat => group.name_of(seat)) else "nobody"
  )
  Set.of(names).keys().join(" or ")
}

table refusal_words(refusal: Refusal) -> Str {
  :gone          => "is gone"
  :has_top_line  => "has the top line"
  :out_of_reach  => "can't reach it"
  :no_favor_left => "refuses, and you have no favors left"
}

fn reluctance(group: Group, seat: Seat, part: Part) -> Text {
  owner = group.owner(part)
  if group.feeling(seat, owner) == :rivals {
    "is {group.name_of(owner)}'s rival"
  } else {
    "is sulking"
  }
}

// What will come of the sound check when the next scene opens.
view Forecast(shown: Take) {
  <div class="forecast" role="status">
    if shown.consequences != Consequences {} and game.career.next_chapter() is some(next) {
      <h3>
        if next == :wings { "Before the concert" } else { "When {next.year} opens" }
      </h3>
      <ul>
        for seat in seats {
          name = shown.group.name_of(seat)
          if shown.consequences.overworked == seat {
            <li class="loss">
              <Icon name={icons.triangle_alert}/>
              "{name} will lose a semitone to overwork, from so high a key."
            </li>
          }
          reaction = shown.consequences.reactions[seat] else continue
          <li class.loss={reaction.hearts < 0}>
            <Icon name={if reaction.hearts < 0 { icons.heart_crack } else { icons.heart }}/>
            "{name} {reaction_words(reaction)}."
          </li>
        }
      </ul>
    }
  </div>
}

table reaction_words(reaction: Reaction) -> Str {
  :given_a_voice => "will gain a heart, for getting to sing"
  :silenced      => "will lose a heart, for being left silent"
  :shown_off     => "will gain a heart, for the high notes"
}
