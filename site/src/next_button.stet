// The button that leads on to another lesson, puzzle or mystery.
import icons { Icon }

pub view NextButton(children: view(), on.next) {
  <button
    class="primary"
    on.click={
      on.next()
      Window.scroll_into_view("stage")
    }
  >
    children()
    <Icon name={icons.arrow_right}/>
  </button>
}
