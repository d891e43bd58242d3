// One camera's screen, with its first few snapshots and its meter.
import icons { Icon }
import ./motion { Disc, Rate, Speed, Way }
import ./plate
import ./playback
import ./scene { Camera, Scene }
import ./shutter
import ./steady { Steady }
import ./wording

const filmstrip_length: u8 = 5

pub view Monitor(scene: Scene, camera: Camera, guess: Speed?, has_meter: Bool) {
  live rate = scene.rate(camera)
  live look = scene.look(camera)
  live snapshot = shutter.snapshot_at(playback.now, @rate)

  <section class="monitor panel camera-{camera.name}" aria-label="Camera {camera.letter}">
    <header>
      <h2><Icon name={icons.camera}/>"Camera {camera.letter}"</h2>
      <p class="rate"><b><Steady longest={["00"]}>"{@rate}"</Steady></b> " snapshots a second"</p>
    </header>
    <svg
      class="screen"
      viewBox="-120 -120 240 240"
      role="img"
      aria-label={wording.seeming(@look.way())}
    >
      <path
        class="corners"
        d="M-118 -98 v-20 h20 M118 -98 v-20 h-20 M-118 98 v20 h20 M118 98 v20 h-20"
      />
      <path class="pointer" d="M-5 -119 h10 l-5 8 Z"/>
      <Snapshot disc={scene.disc} guess={guess} rate={@rate} snapshot={@snapshot}/>
    </svg>
    <div class="filmstrip" role="img" aria-label="{filmstrip_length} snapshots in a row">
      for frame in 0..filmstrip_length {
        <svg viewBox="-120 -120 240 240">
          <Snapshot disc={scene.disc} guess={guess} rate={@rate} snapshot={frame}/>
        </svg>
      }
    </div>
    <div class="meter">
      if has_meter {
        <WayIcon way={@look.way()}/>
        <p>
          <span>
            <Steady longest={wording.longest_seemings}>{wording.seeming(@look.way())}</Steady>
          </span>
          <b><Steady longest={wording.longest_readings}>{wording.reading(@look)}</Steady></b>
        </p>
      } else {
        <Icon name={icons.eye}/>
        <p><span>"The meter is off"</span><b>"Which way does it go?"</b></p>
      }
    </div>
  </section>
}

// A camera that hasn't filmed yet.
pub view IdleMonitor(camera: Camera) {
  <section class="monitor idle panel camera-{camera.name}" aria-label="Camera {camera.letter}">
    <header><h2><Icon name={icons.camera}/>"Camera {camera.letter}"</h2></header>
    <div class="blank"><Icon name={icons.camera_off}/></div>
    <div class="meter"><p><span>"This camera is off"</span><b>"Choose a rate"</b></p></div>
  </section>
}

view Snapshot(disc: Disc, guess: Speed?, rate: Rate, snapshot: u8) {
  <plate.Face/>
  <plate.Pattern markings={disc.markings} degrees={plate.snapshot_degrees(disc, rate, snapshot)}/>
  if guess is some(speed) {
    <Rings disc={Disc { ..disc, speed }} rate={rate} snapshot={snapshot}/>
  }
}

// Where a disc at another speed would have its markings.
view Rings(disc: Disc, rate: Rate, snapshot: u8) {
  <g class="rings" transform={plate.turned(plate.snapshot_degrees(disc, rate, snapshot))}>
    for index in 0..disc.markings {
      <circle
        cy="-75"
        r="13"
        transform={plate.turned(F64(index) * plate.gap_degrees(disc.markings))}
      />
    }
  </g>
}

view WayIcon(way: Way) {
  match way {
    :still => <Icon name={icons.circle_dot}/>
    :forward => <Icon name={icons.rotate_cw}/>
    :backward => <Icon name={icons.rotate_ccw}/>
    :flipping => <Icon name={icons.arrow_left_right}/>
  }
}
