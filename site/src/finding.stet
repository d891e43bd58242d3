// A detective's answer: the field that takes it, and the verdict on it.
import ./casebook
import ./inquiry
import ./rings_note { RingsNote }
import ./verdict { Debrief }
import ./wording

// These aren't the form's own, so that they outlast a visit to the lab.
var typed = ""
var is_refused = false

live shown_code = casebook.attempt.code()

task start_afresh {
  restart on @shown_code

  @typed = ""
  @is_refused = false
}

fn submit() {
  guess = inquiry.read_guess(@typed)
  @is_refused = guess is none
  casebook.answer(guess else return)
  @typed = ""
}

pub view AnswerForm() {
  <form on.submit={submit()}>
    <label for="guess">"The real speed, in turns a second"</label>
    <input
      id="guess"
      inputmode="numeric"
      autocomplete="off"
      aria-invalid={@is_refused}
      aria-describedby="refusal"
      value={edit @typed}
    />
    <button class="primary">"Answer"</button>
    <p id="refusal" role="alert">
      if @is_refused { "Give a whole number from 7 to 60." }
    </p>
  </form>
}

pub view Finding(debrief: Debrief) {
  real = debrief.scene.disc.speed
  rate_b = debrief.scene.rate_b

  match debrief.verdict {
    :proved => <p class="verdict right">
      <b>"Proved: it's {real}."</b> " No other suspect fits your evidence."
    </p>
    :lucky(others) => <p class="verdict lucky">
      <b>"Lucky: it's {real}."</b> " But {wording.also_fitting(others)}."
    </p>
    :wrong(evidence) => <p class="verdict wrong">
      <b>"Wrong: it was {real}."</b> " {wording.ruling_out(evidence)} your {debrief.guess}."
    </p>
  }
  <p class="sure">
    "The sure rate is {casebook.shown.sure_rate}: every suspect looks different at it. "
    if casebook.attempt.films.has(rate_b) {
      "Camera B shows your film at {rate_b}."
    } else {
      "You didn't film at {rate_b}, but camera B now shows it."
    }
  </p>
  <RingsNote speed={debrief.rival}/>
}
