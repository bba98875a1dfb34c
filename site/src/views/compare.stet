// Hearing one line twice: the buttons that start it, and the labels on the stage.
import ../music/song { line_names }
import ../state/comparing { Side }
import ../state/screen

pub view CompareButtons() {
  <div class="compare" role="group" aria-label="Compare">
    <p>
      <b>"Compare"</b>
      if screen.is_checking_sound { " their way with yours" } else { " with the one before" }
    </p>
    for i, name in line_names key i {
      <button
        class="plain"
        aria-label="Compare the {name}"
        aria-current={comparing.line == i}
        on.click={comparing.play(i)}
      >
        {name}
      </button>
    }
  </div>
}

pub view CompareLabels(first: Side, second: Side, is_first: Bool) {
  <p class="comparing" aria-hidden="true">
    <span class.heard={is_first}>{first.label}</span>
    <span class.heard={not is_first}>{second.label}</span>
  </p>
  <p class="sr-only" role="status">
    if is_first { {first.label} } else { {second.label} }
  </p>
}
