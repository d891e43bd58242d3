// The slow replay, which fills in the turns between two snapshots. Given a guess, it runs that
// speed beside the real one.
import icons { Icon }
import ./damper { turn_damper }
import ./motion { Disc, Rate, Speed }
import ./playhead { playhead }
import ./replay_disc { ReplayDisc }
import ./scene { Camera, Scene }
import ./steady { Steady }
import ./sweep { Share }
import ./wording

pub view Replay(scene: Scene, guess: Speed? = none) {
  live head = playhead(scene, guess)
  live discs = turn_damper(@head)

  <section id="replay" class="replay panel" aria-label="Slow replay">
    <header>
      <h2>"Between two snapshots"</h2>
      <p class="slowdown">
        <Steady longest={wording.longest_slowdowns}>
          {wording.slowdown(sweep.slowdown(scene, guess))}
        </Steady>
      </p>
      <input
        type="range"
        aria-label="Moment in the replay"
        min="0"
        max={sweep.whole}
        step={sweep.whole / 100}
        value={@head.position}
        on.input={@discs.drag_to(value.clamp(0, sweep.whole))}
      />
      <button class="small" on.click={@head.toggle()}>
        <Icon name={if @head.is_running { icons.square } else { icons.play }}/>
        <Steady longest={wording.longest_replay_buttons}>
          {wording.replay_button(@head.is_running)}
        </Steady>
      </button>
    </header>
    for camera in Camera.all {
      <CameraReplay scene={scene} guess={guess} camera={camera} position={@discs.moment}/>
    }
    <p class="legend">
      "The spiral follows one marking all the way. Dashes show the snapshot before, "
      "and the red arrow is the short hop that the eye believes. "
      "Each sum takes the markings that go unseen from all those that pass in a second."
    </p>
  </section>
}

// On a phone, the first replay plays out a screen below the verdict.
pub view WatchButton(on.restart) {
  <button
    on.click={
      on.restart()
      Window.scroll_into_view("replay")
    }
  >
    <Icon name={icons.play}/>
    "Watch the replay"
  </button>
}

view CameraReplay(scene: Scene, guess: Speed?, camera: Camera, position: Share) {
  live share = sweep.share_for(scene, camera, position)
  live rate = scene.rate(camera)

  <div class="pair camera-{camera.name}" class.alone={guess is none}>
    <h3>
      "Camera {camera.letter}"
      if guess is some(speed) {
        if scene.fits(speed, camera) { " can't tell them apart" } else { " tells them apart" }
      }
    </h3>
    <figure class="real">
      <Journey
        title={wording.real_speed(scene.disc.speed)}
        disc={scene.disc}
        rate={@rate}
        share={@share}
      />
    </figure>
    if guess is some(speed) {
      <figure class="guess">
        <Journey
          title={wording.other_speed(speed)}
          disc={scene.at_speed(speed).disc}
          rate={@rate}
          share={@share}
        />
      </figure>
    }
  </div>
}

view Journey(title: Str, disc: Disc, rate: Rate, share: Share) {
  <ReplayDisc disc={disc} rate={rate} share={share}/>
  <figcaption>
    <b><Steady longest={wording.longest_speeds}>{title}</Steady></b>
    <Steady longest={wording.longest_journeys}>{wording.journey(disc, rate)}</Steady>
    <Steady longest={wording.longest_seemings}>{wording.seeming(disc.look(rate).way())}</Steady>
    <Steady longest={wording.longest_workings}>
      <span class="working">{wording.working(disc, rate)}</span>
    </Steady>
  </figcaption>
}
