// One disc, filmed by two cameras.
import ./motion { Disc, Look, Rate, Speed }

pub table Camera | letter: Str {
  a              | "A"
  b              | "B"
}

pub fn Camera.other(self) -> Camera {
  if self == :a { :b } else { :a }
}

pub data Scene { disc: Disc, rate_a: Rate, rate_b: Rate }

pub fn Scene.rate(self, camera: Camera) -> Rate {
  match camera {
    :a => @rate_a
    :b => @rate_b
  }
}

pub fn Scene.look(self, camera: Camera) -> Look { @disc.look(@rate(camera)) }

// The same disc and cameras, had the disc been turning at another speed.
pub fn Scene.at_speed(self, speed: Speed) -> Scene {
  Scene { ..self, disc: Disc { markings: @disc.markings, speed } }
}

// Whether the camera would have seen the same thing at this speed.
pub fn Scene.fits(self, speed: Speed, camera: Camera) -> Bool {
  // The puzzles' claims all lean on this function, so it's tied here to the bare numbers: between
  // two snapshots, one speed has to gain a whole number of gaps on the other.
  spec rate = if camera == :a { @rate_a } else { @rate_b }
  claim result == ((speed - @disc.speed) * @disc.markings % rate == 0)

  @at_speed(speed).look(camera) == @look(camera)
}

pub fn Scene.fits_both(self, speed: Speed) -> Bool { @fits(speed, :a) and @fits(speed, :b) }

pub fn Scene.fits_only(self, speed: Speed, camera: Camera) -> Bool {
  @fits(speed, camera) and not @fits_both(speed)
}

// The most that a camera's meter reads forward and backward, at any speed in this range, or 0 if it
// never goes that way. A tie has no sign, so it isn't a reading either way.
pub fn Scene.largest_readings(self, camera: Camera, bottom: Speed, top: Speed) -> (Int, Int) {
  var forward = 0, backward = 0
  for speed in bottom..=top {
    match @at_speed(speed).look(camera) {
      :forward(count) => forward = max(forward, count)
      :backward(count) => backward = max(backward, count)
      :still | :flipping => {}
    }
  }

  (forward, backward)
}
