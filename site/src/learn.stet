// The lessons' screen.
import ./lessons { Lesson }
import ./motion { Speed }
import ./next_button { NextButton }
import ./replay { Replay }
import ./scene { Camera }
import ./speed_map { SpeedMap }
import ./stage { Stage }

var lesson = Lesson.standstill
var speed: Speed = lessons.starting_speed

live example = @lesson.scene(@speed)
live is_solved = @lesson.is_solved_by(@speed)
live speeds: List<Speed> = List.filled_by(@lesson.top, index => Speed(index + 1))

fn open(chosen: Lesson) {
  @lesson = chosen
  @speed = lessons.starting_speed
}

pub view Learn(on.finish) {
  <Stage scene={@example}/>
  <section class="side panel" tabindex="-1">
    <div class="steps" role="group" aria-label="Lessons">
      <span>"Lesson"</span>
      for step in Lesson.all {
        <button
          aria-label="Lesson {step.number()}"
          aria-pressed={step == @lesson}
          on.click={
            open(step)
            Window.scroll_into_view("stage")
          }
        >
          "{step.number()}"
        </button>
      }
    </div>
    <h2 class="title">{@lesson.title}</h2>
    <p>{@lesson.introduction()}</p>
    <p class="task">{@lesson.task()}</p>
    <SpeedPad/>
    <div role="status">
      if @is_solved {
        <p class="verdict right"><b>"That's it."</b> " {@lesson.moral()}"</p>
      } else if @speed != lessons.starting_speed {
        <p class="muted">"Not yet. The replay shows what happens between two snapshots."</p>
      }
    </div>
    if @is_solved {
      <NextButton on.next={if @lesson.next() is some(next) { open(next) } else { on.finish() }}>
        if @lesson.next() is none { "On to the puzzles" } else { "Next lesson" }
      </NextButton>
    }
  </section>
  <div class="below">
    <Replay scene={@example}/>
    if @is_solved {
      <SpeedMap scene={@example} top={@lesson.top} labeled={@speeds} cameras={Camera.all}/>
    }
  </div>
}

view SpeedPad() {
  <div class="pad" role="group" aria-labelledby="pad-label">
    <span id="pad-label">"Set the real speed, in turns a second"</span>
    for choice in @speeds {
      <button
        aria-label="Speed {choice}"
        aria-pressed={choice == @speed}
        on.click={@speed = choice}
      >
        "{choice}"
      </button>
    }
  </div>
}
