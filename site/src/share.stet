// Sending the current puzzle or mystery to a friend.
import browser
import icons { Icon }
import widgets/toasts

action copy_link(kind: Text, code: Text) {
  skip if running

  link = "{window.location.origin}/?{kind}={code}"
  if await Clipboard.write(link) {
    toasts.show("Copied a link to this {kind}.", kind: :success)
  } else {
    toasts.show("This browser wouldn't copy the link. It's {link}", kind: :warning, duration: 0s)
  }
}

pub view ShareButton(kind: Str, code: Str) {
  <button class="ghost small" on.click={copy_link(kind, code)}>
    <Icon name={icons.link}/>"Copy link"
  </button>
}
