// A puzzle before it's answered: the choices, and the hint.
import icons { Icon }
import ./game
import ./motion { Speed }
import ./wording

pub view Question() {
  live hint_terms = if game.attempt.is_practice {
    "A hint costs nothing in practice."
  } else {
    "You can still earn the star, but your streak won't grow."
  }

  <p class="task">"Which speed explains both cameras?"</p>
  if not game.level.has_meters() {
    <p class="muted">"There are no meters here. The way that each picture goes is all you need."</p>
  }
  <ul class="choices">
    for speed in game.attempt.puzzle.choices { <Choice speed={speed}/> }
  </ul>
  if game.attempt.has_hint {
    <p class="muted" role="status">
      "The map shows what camera A allows. The rest is up to camera B. "
      {@hint_terms}
    </p>
  } else {
    <button
      class="ghost"
      data-tip={@hint_terms}
      on.click={
        game.take_hint()
        Window.scroll_into_view("speed-map")
      }
    >
      <Icon name={icons.lightbulb}/>
      "Take a hint"
    </button>
  }
}

view Choice(speed: Speed) {
  live is_crossed = game.attempt.crossed_out.has(speed)
  live passes = game.attempt.puzzle.scene.at_speed(speed).disc.passes()

  <li class.crossed={@is_crossed}>
    <button
      class="plain choice"
      aria-label={wording.turns_a_second(speed)}
      disabled={@is_crossed}
      on.click={game.answer(speed)}
    >
      <b>"{speed}"</b>
      <span>
        "turns a second"
        if @passes != speed { <small>{wording.markings_a_second(@passes)}</small> }
      </span>
    </button>
    <button
      class="ghost icon"
      aria-label="Cross out {speed}"
      data-tip="Cross out"
      aria-pressed={@is_crossed}
      on.click={game.toggle_cross(speed)}
    >
      <Icon name={if @is_crossed { icons.undo_2 } else { icons.x }}/>
    </button>
  </li>
}
