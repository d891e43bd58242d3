// The arithmetic of the slow replay, which runs from one snapshot to the next.
import ./motion { Disc, Rate, Speed }
import ./scene { Camera, Scene }

pub const whole = 1_000_000

// How much of the wait between two snapshots has gone by, in millionths.
pub type Share = Int where 0 <= it <= whole

// Both cameras begin together, and the replay lasts until the slower one has its next snapshot.
fn slower_rate(scene: Scene) -> Rate { min(scene.rate_a, scene.rate_b) }

// A camera's share of its own wait, at this point in the replay. The faster camera finishes first,
// and then holds its picture.
pub fn share_for(scene: Scene, camera: Camera, position: Share) -> Share {
  claim if position == 0 { result == 0 }
  claim if position == whole { result == whole }

  // Until then, both cameras are at the same moment, to within a millionth of a wait.
  spec slower = min(scene.rate_a, scene.rate_b)
  claim result * slower <= position * scene.rate(camera)
  claim result == whole or position * scene.rate(camera) < (result + 1) * slower

  min(whole, position * scene.rate(camera) / slower_rate(scene))
}

// How far the disc has turned, in millionths of a notch.
pub fn travel(disc: Disc, share: Share) -> Int { disc.passes() * share }

pub fn turns(disc: Disc, rate: Rate, share: Share) -> F64 {
  F64(travel(disc, share)) / F64(whole * rate * disc.markings)
}

// The replay ends on just the picture that the camera took.
pub proof fn ends_on_the_snapshot(scene: Scene, camera: Camera) {
  spec notches = travel(scene.disc, share_for(scene, camera, whole)) / whole
  claim notches % scene.rate(camera) == scene.disc.offset(scene.rate(camera), 1)
}

// How many times slower than life the replay runs.
pub fn slowdown(scene: Scene, guess: Speed?) -> Int {
  // No disc makes more than two turns in three seconds, and there's at least three seconds to
  // watch.
  claim 3 * scene.disc.speed <= 2 * result
  claim if guess is some(speed) { 3 * speed <= 2 * result }
  claim result >= 3 * min(scene.rate_a, scene.rate_b)

  fastest = max(scene.disc.speed, guess else scene.disc.speed)
  max((3 * fastest).ceil_div(2), 3 * slower_rate(scene))
}

pub fn advance(scene: Scene, guess: Speed?, position: Share, microseconds: Int) -> Share {
  require 0 <= microseconds <= whole

  // The replay never runs backward, or faster than `slowdown` says. A share is of the slower
  // camera's wait, so it takes 1 ÷ rate microseconds in life.
  claim result >= position
  claim (result - position) * slowdown(scene, guess)
    <= microseconds * min(scene.rate_a, scene.rate_b)

  // Nor does it lag by a whole share, or stall before the end.
  claim result == whole
    or microseconds * min(scene.rate_a, scene.rate_b)
      < (result - position + 1) * slowdown(scene, guess)

  min(whole, position + microseconds * slower_rate(scene) / slowdown(scene, guess))
}

// From one frame of the replay to the next, neither the real disc nor a guess turns backward.
pub proof fn turns_only_forward(scene: Scene, camera: Camera, disc: Disc, from: Share, to: Share) {
  require from <= to
  claim 0
    <= travel(disc, share_for(scene, camera, from))
    <= travel(disc, share_for(scene, camera, to))
}
