// Free play, with every number in the player's hands.
import ./motion { Disc, Speed }
import ./replay { Replay }
import ./scene { Camera, Scene }
import ./slider { Slider }
import ./speed_map { SpeedMap }
import ./stage { Stage }

const landmarks: List<Speed> = [1, 10, 20, 30, 40, 50, 60]

var setup = Scene { disc: Disc { markings: 3, speed: 23 }, rate_a: 10, rate_b: 17 }

pub view Lab() {
  <Stage scene={@setup}/>
  <section class="side panel">
    <h2 class="title">"Your own experiment"</h2>
    <p>"Can you freeze both cameras at once? Or swap the ways that they seem to go?"</p>
    <Slider
      label="Turns a second"
      number={@setup.disc.speed}
      low={1}
      high={motion.top_speed}
      on.slide={@setup.disc.speed = value}
    />
    <Slider
      label="Markings"
      number={@setup.disc.markings}
      low={1}
      high={motion.most_markings}
      on.slide={@setup.disc.markings = value}
    />
    <div class="camera-a">
      <RateSlider letter="A" rate={@setup.rate_a} on.slide={@setup.rate_a = value}/>
    </div>
    <div class="camera-b">
      <RateSlider letter="B" rate={@setup.rate_b} on.slide={@setup.rate_b = value}/>
    </div>
  </section>
  <div class="below">
    <Replay scene={@setup}/>
    <SpeedMap scene={@setup} top={motion.top_speed} labeled={landmarks} cameras={Camera.all}/>
  </div>
}

view RateSlider(letter: Str, rate: Int, on.slide: Int) {
  <Slider
    label="Camera {letter}'s snapshots a second"
    number={rate}
    low={motion.lowest_rate}
    high={motion.highest_rate}
    on.slide={on.slide(value)}
  />
}
