// The twenty years as a row of records. Those that have been made can be played again.
import ../state/game
import ../story/chapters { Chapter }

pub view Timeline() {
  <nav class="timeline" aria-label="The twenty years">
    for i, chapter in Chapter.all key i {
      made = game.career.takes.get(i)
      is_current = if game.backstage is not none {
        i == game.position
      } else {
        i + 1 == game.position
      }
      <button
        class="plain seat-{made?.group.lead else 9}"
        class.made={made is not none}
        aria-label="{chapter.year}: {chapter.venue}"
        aria-current={if is_current { "step" }}
        disabled={i > game.career.takes.size}
        on.click={
          if i < game.career.takes.size { game.hear_take(i + 1) } else { game.go_backstage() }
        }
      >
        <span class="record"></span>
        <span>
          if chapter == :wings { "Reunion" } else { "{chapter.year}" }
        </span>
      </button>
    }
  </nav>
}
