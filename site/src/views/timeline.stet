// The twenty years as a row of records. Those that have been made can be played again.
import ../state/game
import ../state/playback
import ../state/screen
import ../story/chapters { Chapter }

pub view Timeline() {
  <nav class="timeline" aria-label="The twenty years">
    for i, chapter in Chapter.all key i {
      is_made = i < game.career.takes.size
      is_current = if screen.backstage is not none {
        i == screen.position
      } else {
        i + 1 == screen.position
      }
      <button
        class="plain seat-{if is_made { game.career.takes[i].group.lead } else { 0 }}"
        class.made={is_made}
        aria-label="{chapter.year}: {chapter.venue}"
        aria-current={if is_current { "step" }}
        disabled={i > game.career.takes.size}
        on.click={if is_made { playback.hear_take(i + 1) } else { screen.go_backstage() }}
      >
        <span class="record"></span>
        <span>
          if chapter == :wings { "Reunion" } else { "{chapter.year}" }
        </span>
      </button>
    }
  </nav>
}
