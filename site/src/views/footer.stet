// The things to do with a career as a whole.
import browser
import icons { Icon }
import widgets/dialog
import widgets/toasts

import ../state/decisions
import ../state/game
import ../state/link
import ../state/playback
import ../state/recorder
import ../state/screen

action copy_link() {
  skip if running

  link = "{window.location.origin}{window.location.pathname}?career={screen.code}"
  left_out = match screen.later_decisions {
    0 => ""
    count => " It leaves out {count.with_noun("later decision")}."
  }

  if await Clipboard.write(link) {
    toasts.show("Copied. Anyone who opens it will hear this performance.{left_out}", kind: :success)
  } else {
    toasts.show("This browser wouldn't copy the link. It's {link}{left_out}", duration: 0s)
  }
}

action download() {
  skip if running

  name = "{screen.group.name} - {game.career.song.title} ({screen.group.year}).wav"
  bytes = await recorder.record(playback.score())
  Files.download(Files.from_bytes(name, "audio/wav", bytes))
}

action start_over() {
  skip if running

  seen = copy game.current
  if not game.career.takes.is_empty() {
    detail = "{screen.group.name} will be forgotten, unless you've copied a link to their latest performance."
    if not await dialog.confirm(
      "Start again with a new group?",
      detail: detail,
      accept: "Start again",
      is_destructive: true,
    ) {
      return
    }
  }

  decisions.start_over(seen)
}

pub view Footer() {
  <footer class="actions">
    if screen.backstage is none {
      <button class="ghost" on.click={copy_link()}><Icon name={icons.link}/>"Copy a link"</button>
      <button class="ghost" aria-busy={download.running} on.click={download()}>
        <Icon name={icons.download}/>
        if download.running { "Recording…" } else { "Download this performance" }
      </button>
    }
    if not link.is_open {
      <button class="ghost" on.click={start_over()}>
        <Icon name={icons.shuffle}/>"New group, new song"
      </button>
    }
  </footer>
}
