// The detective's screen.
import ./casebook
import ./clues { Clues, RateDial, Suspects }
import ./scene { Scene }
import ./share { ShareButton }
import ./stage { Stage }

// While camera B is off, its rate is never shown.
live so_far = Scene {
  disc: casebook.attempt.stand_in(),
  rate_a: casebook.shown.rate_a,
  rate_b: casebook.attempt.watched else casebook.shown.rate_a,
}

pub view Detective() {
  <Stage scene={@so_far} is_secret={true} is_b_on={casebook.attempt.watched is not none}/>
  <section class="side panel" tabindex="-1">
    <header>
      <h2 class="title">"Prove the speed"</h2>
      <ShareButton kind="mystery" code={casebook.attempt.code()}/>
    </header>
    if casebook.attempt.is_practice {
      <p class="muted">"Practice: a linked mystery doesn't count"</p>
    }
    <p>
      "Every suspect fits camera A. Choose camera B's rate so that only one is left. "
      "You have two films, but at one rate on the dial, a single film is sure to do."
    </p>
    <RateDial/>
    <Clues/>
    <Suspects/>
  </section>
}
