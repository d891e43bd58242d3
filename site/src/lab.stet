// Free play, with every number in the player's hands.
import ./damper { damper }
import ./motion { Disc, Speed }
import ./replay { Replay }
import ./scene { Camera, Scene }
import ./slider { Slider }
import ./speed_map { SpeedMap }
import ./stage { Stage }

const landmarks: List<Speed> = [1, 10, 20, 30, 40, 50, 60]

live setup = damper(Scene { disc: Disc { markings: 3, speed: 23 }, rate_a: 10, rate_b: 17 })

// The replay and the map are always damped. The cameras and their meters are too, if the page was
// magnified when she last moved a slider.
var is_stage_damped = false

fn adjust(change: fn(edit Scene)) {
  var adjusted = @setup.wanted
  change(edit adjusted)
  @is_stage_damped = damper.is_magnified()
  @setup.set(adjusted)
}

pub view Lab() {
  <Stage scene={if @is_stage_damped { @setup.shown } else { @setup.wanted }}/>
  <section class="side panel">
    <h2 class="title">"Your own experiment"</h2>
    <p>"Can you freeze both cameras at once? Or swap the ways that they seem to go?"</p>
    <Slider
      label="Turns a second"
      number={@setup.wanted.disc.speed}
      low={1}
      high={motion.top_speed}
      on.slide={adjust(it => it.disc.speed = value)}
    />
    <Slider
      label="Markings"
      number={@setup.wanted.disc.markings}
      low={1}
      high={motion.most_markings}
      on.slide={adjust(it => it.disc.markings = value)}
    />
    <div class="camera-a">
      <RateSlider
        letter="A"
        rate={@setup.wanted.rate_a}
        on.slide={adjust(it => it.rate_a = value)}
      />
    </div>
    <div class="camera-b">
      <RateSlider
        letter="B"
        rate={@setup.wanted.rate_b}
        on.slide={adjust(it => it.rate_b = value)}
      />
    </div>
  </section>
  <div class="below">
    <Replay scene={@setup.shown}/>
    <SpeedMap scene={@setup.shown} top={motion.top_speed} labeled={landmarks} cameras={Camera.all}/>
  </div>
}

view RateSlider(letter: Str, rate: Int, on.slide: Int) {
  <Slider
    label="Camera {letter}'s snapshots a second"
    number={rate}
    low={motion.lowest_rate}
    high={motion.highest_rate}
    on.slide={on.slide(value)}
  />
}
