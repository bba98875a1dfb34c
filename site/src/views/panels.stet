// What's said beside a performance: the introduction, or what came of a decision.
import icons { Icon }
import widgets/dialog

import ../drawing/head { Portrait }
import ../notes/liner_notes { whats_changed }
import ../people/group { Group, seats }
import ../state/decisions
import ../state/game
import ../state/playback
import ../state/screen
import ../story/career { Take }
import ./notes { NoteList }
import ./album { Cover }
import ./sound_check { SoundCheckControls, SoundCheckOffer }

pub view Introduction() {
  <p class="kicker">"1962 · A stairwell"</p>
  <h2 id="heading" tabindex="-1">"Five singers, one song, twenty years"</h2>
  <p class="narration">
    "You manage {screen.group.name}, and “{game.career.song.title}” is the only hit they'll ever have. You decide who gets the lead, the credit and the apology."
  </p>
  <p class="narration">
    "After each decision they sing it again, and you'll hear what you did. Friends close up in harmony, rivals only hum, and the ambitious show off. In 1982, you'll find out who still picks up the phone."
  </p>
  <div class="actions">
    <Onward/>
    <button on.click={playback.play()}><Icon name={icons.volume_2}/>"Hear them first"</button>
  </div>
}

pub view Aftermath(shown: Take) {
  <Outcome shown={shown}/>
  <Reactions earlier={game.career.group_before(shown.chapter)} later={shown.group}/>
  for seat in shown.walked_out {
    <p class="walkout">"{shown.group.name_of(seat)} has had enough, and walks out."</p>
  }
  <div class="actions"><Onward/><Reconsider/></div>
  if screen.can_check_sound { <SoundCheckOffer shown={shown}/> }
  <WhatsChanged shown={shown}/>
}

// The concert's notes are in the album.
pub view SoundCheckPanel(shown: Take) {
  <SoundCheckControls shown={shown}/>
  if shown.chapter != :wings { <WhatsChanged shown={shown}/> }
}

view WhatsChanged(shown: Take) {
  live earlier = game.career.group_after(screen.position - 1)
  live opening = game.career.group_before(shown.chapter)

  <h3>"What's changed"</h3>
  <NoteList notes={whats_changed(game.career.song, @earlier, @opening, shown.group)}/>
}

pub view Finale(shown: Take) {
  <Outcome shown={shown}/>
  <SoundCheckOffer shown={shown}/>
  <Cover title={game.career.song.title} concert={shown.group}/>
  <div class="actions">
    <button
      class="primary"
      on.click={
        Window.focus("liner-notes")
        Window.scroll_to("liner-notes")
      }
    >
      "Read the liner notes"<Icon name={icons.arrow_down}/>
    </button>
    <button on.click={playback.hear_take(1)}>"Hear them in 1962"</button>
    <Reconsider/>
  </div>
}

view Outcome(shown: Take) {
  <p class="kicker">"{shown.chapter.year} · On stage"</p>
  <h2 id="heading" tabindex="-1">{shown.chapter.venue}</h2>
  <p class="narration">{shown.choice.outcome}</p>
}

// Shows whose goodwill the decision raised or lowered.
view Reactions(earlier: Group, later: Group) {
  <ul class="reactions" aria-label="Changes in goodwill">
    for seat in seats {
      change = later.singers[seat].goodwill - earlier.singers[seat].goodwill
      if change != 0 {
        <li class.lost={change < 0}>
          <Portrait group={later} seat={seat}/>
          "{later.name_of(seat)} {if change > 0 { "+" } else { "−" }}{change.abs()}"
          <Icon name={if change > 0 { icons.heart } else { icons.heart_crack }}/>
        </li>
      }
    }
  </ul>
}

view Onward() {
  match game.career.next_chapter() {
    some(chapter) => <button class="primary" on.click={screen.go_backstage()}>
      if game.career.takes.is_empty() {
        "Begin"
      } else if chapter == :wings {
        "On to the concert"
      } else {
        "On to {chapter.year}"
      }
      <Icon name={icons.arrow_right}/>
    </button>
    none => <button class="primary" on.click={playback.hear_take(game.career.takes.size)}>
      "Hear the reunion"
    </button>
  }
}

// Only the latest decision can be taken back without losing others, so the rest ask first.
action reconsider() {
  skip if running

  (seen, earlier) = (copy game.current, screen.position - 1)
  later = screen.later_decisions
  if later > 0 {
    detail = "You'll lose the {later.with_noun("decision", "decisions")} that you made after it."
    if not await dialog.confirm(
      "Go back and decide again?",
      detail: detail,
      accept: "Go back",
      is_destructive: true,
    ) {
      return
    }
  }

  decisions.reconsider(seen, earlier)
}

view Reconsider() {
  <button class="ghost" on.click={reconsider()}><Icon name={icons.undo_2}/>"Decide again"</button>
}
