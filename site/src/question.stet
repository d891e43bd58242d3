// A puzzle before it's answered: the choices, and how to go about it.
import icons { Icon }
import ./game
import ./motion { Speed }
import ./wording

pub view Question() {
  live hint_terms = if game.attempt.is_practice {
    "A hint costs nothing in practice."
  } else {
    "You can still earn the star, but your streak won't grow."
  }

  <p class="task">"Which speed explains both cameras?"</p>
  if not game.level.has_meters() {
    <p class="muted">"There are no meters here. The way that each picture goes is all you need."</p>
  }
  <ul class="choices">
    for speed in game.attempt.puzzle.choices { <Choice speed={speed}/> }
  </ul>
  if game.attempt.has_hint {
    <p class="muted" role="status">
      "The map shows what camera A allows. The rest is up to camera B. "
      {@hint_terms}
    </p>
  } else {
    <button
      class="ghost"
      data-tip={@hint_terms}
      on.click={
        game.take_hint()
        Window.scroll_into_view("speed-map")
      }
    >
      <Icon name={icons.lightbulb}/>
      "Take a hint"
    </button>
  }
}

view Choice(speed: Speed) {
  live is_crossed = game.attempt.crossed_out.has(speed)
  live passes = game.attempt.puzzle.scene.at_speed(speed).disc.passes()

  <li class.crossed={@is_crossed}>
    <button
      class="plain choice"
      aria-label={wording.turns_a_second(speed)}
      disabled={@is_crossed}
      on.click={game.answer(speed)}
    >
      <b>"{speed}"</b>
      <span>
        "turns a second"
        if @passes != speed { <small>{wording.markings_a_second(@passes)}</small> }
      </span>
    </button>
    <button
      class="ghost icon"
      aria-label="Cross out {speed}"
      data-tip="Cross out"
      aria-pressed={@is_crossed}
      on.click={game.toggle_cross(speed)}
    >
      <Icon name={if @is_crossed { icons.undo_2 } else { icons.x }}/>
    </button>
  </li>
}

pub view Method(is_for_detective: Bool = false) {
  <section class="panel method" aria-label="How to work it out">
    <h2>"How to work it out"</h2>
    <ol>
      <li>
        <b>"Count the markings"</b>
        "Multiply a speed by the number of markings. That many pass the pointer each second."
        <i>"Try 13 turns, with 2 markings:" <br/> "13 × 2 = 26"</i>
      </li>
      <li>
        <b>"Drop what goes unseen"</b>
        "Take away the nearest multiple of a camera's rate. What's left is the motion that it shows. "
        "If two are equally near, it's a tie, and it goes both ways."
        <i>"At 9 snapshots a second:" <br/> "26 − 3 × 9 = −1"</i>
      </li>
      if is_for_detective {
        <li>
          <b>"Choose a rate that splits them"</b>
          "Two suspects look alike if their markings a second differ by a multiple of the rate. "
          "At the sure rate, no two do."
          <i>"26 and 44 differ by 18:" <br/> "alike at 6, but not at 7"</i>
        </li>
      } else {
        <li>
          <b>"Check both cameras"</b>
          "Plus is forward, and minus is backward. Every wrong speed fits one camera, so try the other too."
          <i>"At 12 snapshots a second:" <br/> "26 − 2 × 12 = +2"</i>
        </li>
      }
    </ol>
  </section>
}
