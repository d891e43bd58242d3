// The levels, and how a puzzle is dealt for one. The search here only proposes: `Puzzle.of`
// decides.
import random { Rng }
import ./motion { Disc, Markings, Rate, Speed }
import ./puzzle { Puzzle }
import ./scene { Camera, Scene }

// No speed in a puzzle is slow enough to follow by eye.
const slowest_choice = 7

pub table Level | title: Str | markings: List<Markings> | rates: List<Rate> | top: Speed
    | choice_count: Int {
  single    | "One marking" | [1]       | [5, 6, 7, 8, 10]         | 30 | 3
  twins     | "Twins"       | [2]       | [8, 10, 12, 14, 16, 18]  | 36 | 4
  trefoil   | "Trefoil"     | [3]       | [9, 10, 12, 15, 18, 20]  | 36 | 4
  crowd     | "Crowded rim" | [4, 5]    | [7, 9, 11, 12, 13, 14]   | 40 | 5
  snowflake | "Snowflake"   | [6]       | [11, 13, 14, 15, 16, 20] | 40 | 6
  by_eye    | "By eye"      | [2, 3, 4] | [9, 10, 11, 12, 14, 15]  | 40 | 5
}

pub fn Level.number(self) -> Int { Int(self) + 1 }

// Without meters, the player has only the direction of each picture to go on.
pub fn Level.has_meters(self) -> Bool { self != :by_eye }

// Both cameras are fooled: neither shows the markings going as they really do.
spec fn fools_both_cameras(scene: Scene) -> Bool {
  every camera: Camera {
    scene.look(camera) != :forward(scene.disc.speed * scene.disc.markings)
  }
}

// At least one camera's second snapshot differs from its first.
spec fn has_a_moving_picture(scene: Scene) -> Bool {
  scene.disc.offset(scene.rate_a, 1) != 0 or scene.disc.offset(scene.rate_b, 1) != 0
}

// Neither picture hops more than a third of a gap, or goes both ways.
spec fn has_clear_directions(scene: Scene) -> Bool {
  every camera: Camera {
    rate = scene.rate(camera)
    3 * scene.disc.drift(rate).abs() <= rate and scene.look(camera) != :flipping
  }
}

// The scene has the level's markings, rates and range of speeds.
spec fn is_within(level: Level, scene: Scene) -> Bool {
  level.markings.has(scene.disc.markings)
    and level.rates.has(scene.rate_a)
    and level.rates.has(scene.rate_b)
    and slowest_choice <= scene.disc.speed <= level.top
}

// No other speed on the level's map explains both cameras, even one that isn't offered.
spec fn has_no_rival(level: Level, scene: Scene) -> Bool {
  every speed in 1..=level.top { speed == scene.disc.speed or not scene.fits_both(speed) }
}

// The speed is in the level's range. If it's wrong and there are no meters, it would send one of
// the pictures another way.
spec fn may_be_offered(level: Level, scene: Scene, speed: Speed) -> Bool {
  guess = scene.at_speed(speed)
  goes_another_way = any camera: Camera { guess.look(camera).way() != scene.look(camera).way() }
  slowest_choice <= speed <= level.top
    and (level.has_meters() or speed == scene.disc.speed or goes_another_way)
}

// The same level and seed always give the same puzzle. Links that have been sent depend on that,
// and so on the order of the table's rows and lists, and of every draw from `rng` (ticket.tests).
pub fn Level.deal(self, seed: Int) -> Puzzle {
  claim fools_both_cameras(result.scene)
  claim has_a_moving_picture(result.scene)
  claim has_clear_directions(result.scene)
  claim is_within(self, result.scene) and has_no_rival(self, result.scene)
  claim result.choices.size == @choice_count
  claim every speed in result.choices { may_be_offered(self, result.scene, speed) }

  var rng = random.new(seed)
  var scenes = @scenes()
  rng.shuffle(edit scenes)

  // Left to chance, the answer would mostly fall in the middle of the list, and could be guessed.
  place = rng.below(@choice_count)
  var last_resort: Puzzle? = none
  for scene in scenes {
    puzzle = @puzzle_for(scene, edit rng) else continue
    if puzzle.choices[place] == puzzle.answer() { return puzzle }
    last_resort = puzzle
  }

  last_resort else panic("every level has a scene that makes a puzzle")
}

fn Level.scenes(self) -> List<Scene> {
  claim every scene in result { is_within(self, scene) and is_easy_to_watch(scene) }

  var scenes = List<Scene>()
  for markings in @markings {
    for rate_a in @rates {
      for rate_b in @rates {
        for speed in slowest_choice..=@top {
          scene = Scene { disc: Disc { markings, speed }, rate_a, rate_b }
          if rate_a < rate_b and is_easy_to_watch(scene) { scenes.push(scene) }
        }
      }
    }
  }

  scenes
}

// Both cameras are fooled, and something moves. A jump of over a third of a gap is left out, since
// people disagree about which way it goes.
fn is_easy_to_watch(scene: Scene) -> Bool {
  claim result
    == (fools_both_cameras(scene) and has_a_moving_picture(scene) and has_clear_directions(scene))

  Camera.all.any(camera => scene.look(camera) != :still) and Camera.all.all(camera => {
    rate = scene.rate(camera)
    drift = scene.disc.drift(rate)
    drift != scene.disc.passes() and 3 * drift.abs() <= rate
  })
}

// Returns none if the scene has too few wrong choices, or if any other speed in the level's range
// would explain it, even one that wouldn't be offered.
fn Level.puzzle_for(self, scene: Scene, edit rng: Rng) -> Puzzle? {
  proved require is_within(self, scene)
  claim if result is some(puzzle) {
    puzzle.scene == scene
      and has_no_rival(self, scene)
      and puzzle.choices.size == @choice_count
      and every speed in puzzle.choices { may_be_offered(self, scene, speed) }
  }

  for speed in 1..=@top {
    invariant every slower in 1..speed { slower == scene.disc.speed or not scene.fits_both(slower) }

    if speed != scene.disc.speed and scene.fits_both(speed) { return none }
  }

  var for_a = @decoys(scene, :a), for_b = @decoys(scene, :b)
  rng.shuffle(edit for_a)
  rng.shuffle(edit for_b)
  var choices: List<Speed> = [scene.disc.speed, try for_a.pop(), try for_b.pop()]
  var spares = for_a + for_b
  rng.shuffle(edit spares)
  while choices.size < @choice_count {
    invariant choices.size <= @choice_count
    invariant every speed in choices { may_be_offered(self, scene, speed) }
    invariant every speed in spares { may_be_offered(self, scene, speed) }

    choices.push(try spares.pop())
  }

  Puzzle.of(scene, choices.sorted())
}

// The wrong speeds that would fool this camera, and which the player can rule out by the other.
fn Level.decoys(self, scene: Scene, fooled: Camera) -> List<Speed> {
  claim every speed in result { may_be_offered(self, scene, speed) }

  other = fooled.other()
  var decoys = List<Speed>()
  for speed in slowest_choice..=@top {
    goes_same_way = scene.at_speed(speed).look(other).way() == scene.look(other).way()
    if scene.fits_only(speed, fooled) and (@has_meters() or not goes_same_way) {
      decoys.push(speed)
    }
  }

  decoys
}
