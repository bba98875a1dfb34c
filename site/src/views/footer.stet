// The things to do with a career as a whole.
import browser
import icons { Icon }
import widgets/dialog
import widgets/toasts

import ../state/game

pub view BorrowedNotice() {
  <p class="borrowed">
    "This career came from a link. Nothing that you decide here touches your own."
    <button class="link" on.click={game.return_to_own()}>"Go to my own group"</button>
  </p>
}

action copy_link() {
  skip if running

  link = "{window.location.origin}{window.location.pathname}?career={game.code}"
  if await Clipboard.write(link) {
    toasts.show("Copied. Anyone who opens it will hear this performance.", kind: :success)
  } else {
    toasts.show("This browser wouldn't copy the link. It's {link}", duration: 0s)
  }
}

action start_over() {
  skip if running

  if not game.career.takes.is_empty() {
    detail = "{game.group.name} will be forgotten, unless you've copied a link to them."
    if not await dialog.confirm(
      "Start again with a new group?",
      detail: detail,
      accept: "Start again",
      is_destructive: true,
    ) {
      return
    }
  }

  game.start_over()
}

pub view Footer() {
  <footer class="actions">
    if game.backstage is none {
      <button class="ghost" on.click={copy_link()}><Icon name={icons.link}/>"Copy a link"</button>
    }
    if not game.is_borrowed {
      <button class="ghost" on.click={start_over()}>
        <Icon name={icons.shuffle}/>"New group, new song"
      </button>
    }
  </footer>
}
