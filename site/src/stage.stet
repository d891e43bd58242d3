// The real disc, with a camera's screen on each side of it.
import ./monitor { Monitor }
import ./rig { Rig }
import ./scene { Scene }

pub view Stage(scene: Scene, is_secret: Bool = false, has_meters: Bool = true) {
  <div class="stage">
    <Monitor scene={scene} camera={:a} has_meter={has_meters}/>
    <Rig disc={scene.disc} is_secret={is_secret}/>
    <Monitor scene={scene} camera={:b} has_meter={has_meters}/>
  </div>
}
