// A puzzle after it's answered: why each wrong choice would have looked different.
import ./game
import ./motion { Speed }
import ./rings_note { RingsNote }
import ./wording

pub view Review() {
  <ul class="choices">
    for speed in game.attempt.puzzle.choices { <Reason speed={speed}/> }
  </ul>
  <RingsNote speed={game.compared} advice="Pick a wrong speed to replay it beside the real one."/>
}

view Reason(speed: Speed) {
  live is_answer = speed == game.attempt.puzzle.answer()

  <li>
    <button
      class="plain choice"
      class.right={@is_answer}
      class.wrong={not @is_answer and speed == game.attempt.pick}
      aria-pressed={speed == (game.compared else game.attempt.puzzle.answer())}
      on.click={
        game.compare(speed)
        Window.scroll_into_view("replay")
      }
    >
      <b>"{speed}"</b>
      <span>{wording.reason(game.attempt.puzzle, speed)}</span>
    </button>
  </li>
}
