// The puzzles' screen.
import ./game
import ./method { PuzzleMethod }
import ./next_button { NextButton }
import ./question { Question }
import ./replay { Replay, WatchButton }
import ./review { Review }
import ./scene { Camera }
import ./score { LevelButtons, Milestone, Tally }
import ./share { ShareButton }
import ./speed_map { SpeedMap }
import ./stage { Stage }

live puzzle = game.attempt.puzzle
live is_over = game.attempt.is_over()

pub view Play() {
  <Stage
    scene={@puzzle.scene}
    guess={game.compared}
    is_secret={not @is_over}
    has_meters={game.level.has_meters() or @is_over}
  />
  <section class="side panel" tabindex="-1">
    <LevelButtons/>
    <header>
      <h2 class="title">{game.level.title}</h2>
      <ShareButton kind="puzzle" code={game.attempt.ticket.code()}/>
    </header>
    if game.attempt.is_practice {
      <p class="muted">"Practice: a linked puzzle doesn't count"</p>
    }
    <div role="status">
      if game.attempt.pick is some(pick) { <Verdict pick={pick}/> }
      if game.is_milestone { <Milestone/> }
    </div>
    if @is_over {
      <Review/>
      <WatchButton on.restart={game.restart_replay()}/>
      <NextButton on.next={game.deal(game.next_level)}>
        if game.next_level == game.level {
          "Next puzzle"
        } else {
          "On to level {game.next_level.number()}"
        }
      </NextButton>
    } else {
      <Question/>
    }
    <Tally/>
  </section>
  <div class="below">
    if @is_over {
      <Replay key={game.replay_count} scene={@puzzle.scene} guess={game.compared}/>
      <PuzzleMap cameras={Camera.all}/>
    } else {
      if game.attempt.has_hint { <PuzzleMap cameras={[Camera.a]}/> }
      <PuzzleMethod/>
    }
  </div>
}

view Verdict(pick: Int) {
  if pick == @puzzle.answer() {
    <p class="verdict right">
      <b>"Yes, it's {pick}."</b> " No other choice explains both cameras."
    </p>
  } else {
    <p class="verdict wrong">
      <b>"It was {@puzzle.answer()}."</b> " Your {pick} fits only one camera."
    </p>
  }
}

view PuzzleMap(cameras: [Camera]) {
  <SpeedMap scene={@puzzle.scene} top={game.level.top} labeled={@puzzle.choices} cameras={cameras}/>
}
