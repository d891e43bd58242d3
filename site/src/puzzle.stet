// A scene and the speeds that are offered for it. Only `Puzzle.of` can make one.
import ./motion { Disc, Rate, Speed }
import ./scene { Camera, Scene }

pub type Puzzle { pub readonly scene: Scene, pub readonly choices: List<Speed> }
  // The real speed is offered, and no other offered speed fits both cameras.
  claim @choices.has(@scene.disc.speed)
  claim every speed in @choices { @scene.fits_both(speed) == (speed == @scene.disc.speed) }
  // Each wrong choice fits one of them.
  claim every speed in @choices { @scene.fits(speed, :a) or @scene.fits(speed, :b) }
  // Neither camera is enough by itself.
  claim any speed in @choices { @scene.fits_only(speed, :a) }
  claim any speed in @choices { @scene.fits_only(speed, :b) }
  // The choices rise, so none is offered twice and their order gives nothing away.
  claim every i in 1..@choices.size { @choices[i - 1] < @choices[i] }

// Returns none unless these choices make a fair puzzle.
pub fn Puzzle.of(scene: Scene, choices: [Speed]) -> Puzzle? {
  claim if result is some(puzzle) { puzzle.scene == scene and puzzle.choices == choices }

  answer = scene.disc.speed
  is_fair = choices.has(answer)
    and choices.all(speed => speed == answer or scene.fits(speed, :a) != scene.fits(speed, :b))
    and choices.any(speed => scene.fits_only(speed, :a))
    and choices.any(speed => scene.fits_only(speed, :b))
  if not is_fair or not is_rising(choices) { return none }
  Puzzle { scene, choices }
}

fn is_rising(speeds: [Speed]) -> Bool {
  claim result == every i in 1..speeds.size { speeds[i - 1] < speeds[i] }

  for i in 1..speeds.size {
    if speeds[i - 1] >= speeds[i] { return false }
  }

  true
}

pub fn Puzzle.answer(self) -> Speed { @scene.disc.speed }

// The camera that shows a choice to be wrong, or none for the real speed.
pub fn Puzzle.witness_against(self, speed: Speed) -> Camera? {
  claim if @choices.has(speed) { (result is none) == (speed == @answer()) }
  claim if result is some(camera) { not @scene.fits(speed, camera) }
  claim if @choices.has(speed) and result is some(camera) { @scene.fits(speed, camera.other()) }

  if not @scene.fits(speed, :a) { return Camera.a }
  if not @scene.fits(speed, :b) { return Camera.b }
  none
}

// Whether a camera at this rate takes the very same snapshots of the real disc and one at `speed`.
spec fn films_match(real: Disc, speed: Speed, rate: Rate) -> Bool {
  guess = Disc { markings: real.markings, speed }
  every snapshot: u8 { guess.offset(rate, snapshot) == real.offset(rate, snapshot) }
}

// The rule as the player meets it, in snapshots. The answer matches both films, and each wrong
// choice matches just one.
pub proof fn films_single_out_the_answer(puzzle: Puzzle, speed: Speed) {
  require puzzle.choices.has(speed)

  spec real = puzzle.scene
  spec matches_a = films_match(real.disc, speed, real.rate_a)
  spec matches_b = films_match(real.disc, speed, real.rate_b)
  claim if speed == puzzle.answer() { matches_a and matches_b } else { matches_a != matches_b }

  guess = Disc { markings: real.disc.markings, speed }
  motion.same_look_is_same_film(guess, real.disc, real.rate_a)
  motion.same_look_is_same_film(guess, real.disc, real.rate_b)
}

// Nobody is told that she's wrong for a speed that the snapshots couldn't have ruled out.
pub proof fn wrong_choices_show_on_film(puzzle: Puzzle, speed: Speed) {
  require puzzle.choices.has(speed), speed != puzzle.answer()

  spec real = puzzle.scene
  spec guess = Disc { markings: real.disc.markings, speed }
  claim guess.offset(real.rate_a, 1) != real.disc.offset(real.rate_a, 1)
    or guess.offset(real.rate_b, 1) != real.disc.offset(real.rate_b, 1)
}
