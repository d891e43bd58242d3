// The real disc, with a camera's screen on each side of it.
import ./monitor { IdleMonitor, Monitor }
import ./motion { Speed }
import ./rig { Rig }
import ./scene { Scene }

pub view Stage(
  scene: Scene,
  guess: Speed? = none,
  is_secret: Bool = false,
  has_meters: Bool = true,
  is_b_on: Bool = true,
) {
  <div id="stage" class="stage">
    <Monitor scene={scene} camera={:a} guess={guess} has_meter={has_meters}/>
    <Rig disc={scene.disc} is_secret={is_secret}/>
    if is_b_on {
      <Monitor scene={scene} camera={:b} guess={guess} has_meter={has_meters}/>
    } else {
      <IdleMonitor camera={:b}/>
    }
  </div>
}
