// Sending the current puzzle to a friend.
import browser
import icons { Icon }
import widgets/toasts
import ./game

action copy_link() {
  skip if running

  link = "{window.location.origin}/?puzzle={game.attempt.ticket.code()}"
  if await Clipboard.write(link) {
    toasts.show("Copied a link to this puzzle.", kind: :success)
  } else {
    toasts.show("This browser wouldn't copy the link. It's {link}", kind: :warning, duration: 0s)
  }
}

pub view ShareButton() {
  <button class="ghost small" on.click={copy_link()}><Icon name={icons.link}/>"Copy link"</button>
}
