// Free play, with every number in the player's hands.
import browser
import ./motion { Disc, Speed }
import ./playback
import ./replay { Replay }
import ./scene { Camera, Scene }
import ./slider { Slider }
import ./speed_map { SpeedMap }
import ./stage { Stage }

const landmarks: List<Speed> = [1, 10, 20, 30, 40, 50, 60]

var setup = Scene { disc: Disc { markings: 3, speed: 23 }, rate_a: 10, rate_b: 17 }

// The same, but slowed so that the words and drawings that show it can't flash as she drags.
var paced = @setup

// The cameras and their meters have to wait for that only if they're magnified enough to flash over
// a quarter of an eyeful.
var is_magnified = false

fn adjust(change: fn(edit Scene)) {
  change(edit @setup)
  @is_magnified = window.device_pixel_ratio > 2.0
  keep_pace()
}

action keep_pace() {
  skip if running

  while @paced != @setup {
    @paced = @setup
    await playback.wait_out_a_flash()
  }
}

pub view Lab() {
  <Stage scene={if @is_magnified { @paced } else { @setup }}/>
  <section class="side panel">
    <h2 class="title">"Your own experiment"</h2>
    <p>"Can you freeze both cameras at once? Or swap the ways that they seem to go?"</p>
    <Slider
      label="Turns a second"
      number={@setup.disc.speed}
      low={1}
      high={motion.top_speed}
      on.slide={adjust(it => it.disc.speed = value)}
    />
    <Slider
      label="Markings"
      number={@setup.disc.markings}
      low={1}
      high={motion.most_markings}
      on.slide={adjust(it => it.disc.markings = value)}
    />
    <div class="camera-a">
      <RateSlider letter="A" rate={@setup.rate_a} on.slide={adjust(it => it.rate_a = value)}/>
    </div>
    <div class="camera-b">
      <RateSlider letter="B" rate={@setup.rate_b} on.slide={adjust(it => it.rate_b = value)}/>
    </div>
  </section>
  <div class="below">
    <Replay scene={@paced}/>
    <SpeedMap scene={@paced} top={motion.top_speed} labeled={landmarks} cameras={Camera.all}/>
  </div>
}

view RateSlider(letter: Str, rate: Int, on.slide: Int) {
  <Slider
    label="Camera {letter}'s snapshots a second"
    number={rate}
    low={motion.lowest_rate}
    high={motion.highest_rate}
    on.slide={on.slide(value)}
  />
}
