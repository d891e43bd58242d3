// The real disc, with a camera's screen on each side of it.
import ./monitor { Monitor }
import ./motion { Speed }
import ./rig { Rig }
import ./scene { Scene }

pub view Stage(
  scene: Scene,
  guess: Speed? = none,
  is_secret: Bool = false,
  has_meters: Bool = true,
) {
  <div id="stage" class="stage">
    <Monitor scene={scene} camera={:a} guess={guess} has_meter={has_meters}/>
    <Rig disc={scene.disc} is_secret={is_secret}/>
    <Monitor scene={scene} camera={:b} guess={guess} has_meter={has_meters}/>
  </div>
}
