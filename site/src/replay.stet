// The slow replay, which fills in the turns between two snapshots. Given a guess, it runs that
// speed beside the real one.
import icons { Icon }
import ./dial { Dial }
import ./motion { Disc, Rate, Speed }
import ./playback
import ./scene { Camera, Scene }
import ./steady { Steady }
import ./sweep { Share }
import ./wording

// A replay that's held was stopped by the page's Pause, and goes on at Resume.
type Transport = running | held | stopped

pub view Replay(scene: Scene, guess: Speed? = none) {
  var position: Share = 0
  var transport = Transport.stopped
  live is_running = @transport == :running

  // The way that she's dragging the discs, and the moment that they wait at until they may turn
  // round.
  var is_rewinding = false
  var waiting_at: Share? = none
  live drawn = @waiting_at else @position

  // On a paused page, a new replay shows its last frame, which has the whole story.
  task start_over {
    restart on scene, guess

    @waiting_at = none
    @position = if playback.is_paused { sweep.whole } else { 0 }
    @transport = if playback.is_paused { :stopped } else { :running }
  }

  task follow_the_page {
    restart on playback.is_paused

    if playback.is_paused and @is_running { @transport = :held }
    if not playback.is_paused and @transport == :held { @transport = :running }
  }

  task roll {
    run while @is_running

    var last_frame = await Window.next_frame()
    while @position < sweep.whole {
      frame = await Window.next_frame()
      microseconds = playback.microseconds_between(last_frame, frame)
      @position = sweep.advance(scene, guess, @position, microseconds)
      last_frame = frame
    }

    @transport = :stopped
  }

  fn toggle() {
    @waiting_at = none
    if @position == sweep.whole { @position = 0 }
    @transport = if @is_running { :stopped } else { :running }
  }

  fn scrub(to: Int) {
    from = @drawn
    @transport = :stopped
    @position = to.clamp(0, sweep.whole)
    is_turning = if @is_rewinding { @position > from } else { @position < from }
    @waiting_at = if is_turning { from } else { none }
    if is_turning { turn_round() }
  }

  // A spiral that only grows, or only shrinks, can't flash. So the discs follow a drag at once, but
  // turn round only so often.
  action turn_round() {
    skip if running

    while @waiting_at is not none {
      @waiting_at = none
      @is_rewinding = not @is_rewinding
      await playback.wait_out_a_flash()
    }
  }

  <section id="replay" class="replay panel" aria-label="Slow replay">
    <header>
      <h2>"Between two snapshots"</h2>
      <p class="slowdown">
        <Steady longest={["00 times slower"]}>"{sweep.slowdown(scene, guess)} times slower"</Steady>
      </p>
      <input
        type="range"
        aria-label="Moment in the replay"
        min="0"
        max={sweep.whole}
        step={sweep.whole / 100}
        value={@position}
        on.input={scrub(value)}
      />
      <button class="small" on.click={toggle()}>
        <Icon name={if @is_running { icons.square } else { icons.play }}/>
        <Steady longest={["Stop replay", "Play replay"]}>
          if @is_running { "Stop replay" } else { "Play replay" }
        </Steady>
      </button>
    </header>
    for camera in Camera.all {
      <CameraReplay scene={scene} guess={guess} camera={camera} position={@drawn}/>
    }
    <p class="legend">
      "The spiral follows one marking all the way. Dashes show the snapshot before, "
      "and the red arrow is the short hop that the eye believes. "
      "Each sum takes the markings that go unseen from all those that pass in a second."
    </p>
  </section>
}

// On a phone, the first replay plays out a screen below the verdict.
pub view WatchButton(on.restart) {
  <button
    on.click={
      on.restart()
      Window.scroll_into_view("replay")
    }
  >
    <Icon name={icons.play}/>
    "Watch the replay"
  </button>
}

view CameraReplay(scene: Scene, guess: Speed?, camera: Camera, position: Share) {
  live share = sweep.share_for(scene, camera, position)
  live rate = scene.rate(camera)

  <div class="pair camera-{camera.name}" class.alone={guess is none}>
    <h3>
      "Camera {camera.letter}"
      if guess is some(speed) {
        if scene.fits(speed, camera) { " can't tell them apart" } else { " tells them apart" }
      }
    </h3>
    <figure class="real">
      <Journey title="Real speed {scene.disc.speed}" disc={scene.disc} rate={@rate} share={@share}/>
    </figure>
    if guess is some(speed) {
      <figure class="guess">
        <Journey
          title="If it were {speed}"
          disc={scene.at_speed(speed).disc}
          rate={@rate}
          share={@share}
        />
      </figure>
    }
  </div>
}

view Journey(title: Str, disc: Disc, rate: Rate, share: Share) {
  <Dial disc={disc} rate={rate} share={share}/>
  <figcaption>
    <b><Steady longest={["Real speed 00"]}>{title}</Steady></b>
    <Steady longest={["Makes 00 and 00/00 turns", "Makes 00/00 of a turn"]}>
      "Makes {wording.turns_between(disc, rate)}"
    </Steady>
    <Steady longest={wording.seemings}>{wording.seeming(disc.look(rate).way())}</Steady>
    <Steady longest={["000 − 000 × 00 = +0", "000 − 00 × 00 = 00, a tie"]}>
      <span class="working">{wording.working(disc, rate)}</span>
    </Steady>
  </figcaption>
}
