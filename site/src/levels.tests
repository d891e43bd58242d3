// The jump between two snapshots, in notches. This uses none of the page's own arithmetic.
fn jump(scene: Scene, speed: Int, rate: Int) -> Int { speed * scene.disc.markings % rate }

fn cameras_fooled(scene: Scene, speed: Int) -> Int {
  [scene.rate_a, scene.rate_b].count(rate => {
    jump(scene, speed, rate) == jump(scene, scene.disc.speed, rate)
  })
}

test "a dealt puzzle keeps to its level, and has one answer" (level: Level, seed: Int) {
  puzzle = level.deal(seed)
  expect puzzle.choices.size == level.choice_count
  expect level.markings.has(puzzle.scene.disc.markings)
  for speed in puzzle.choices {
    expect 7 <= speed <= level.top
    expect cameras_fooled(puzzle.scene, speed) == if speed == puzzle.answer() { 2 } else { 1 }
  }

  for speed in 1..=level.top {
    expect speed == puzzle.answer() or cameras_fooled(puzzle.scene, speed) < 2
  }
}

test "without meters, direction alone rules out each wrong choice" (seed: Int) {
  puzzle = Level.by_eye.deal(seed)
  for speed in puzzle.choices {
    guess = puzzle.scene.at_speed(speed)
    agrees = Camera.all.all(camera => guess.look(camera).way() == puzzle.scene.look(camera).way())
    expect agrees == (speed == puzzle.answer())
  }
}

test "both cameras are fooled by a dealt puzzle, and a picture moves" (level: Level, seed: Int) {
  scene = level.deal(seed).scene
  (speed, rates) = (scene.disc.speed, [scene.rate_a, scene.rate_b])

  // A camera tells the truth only if the markings go less than half a gap between its snapshots.
  expect rates.all(rate => 2 * speed * scene.disc.markings > rate)
  expect rates.any(rate => jump(scene, speed, rate) != 0)
}

test "a scene that a camera sees truly, or in which nothing moves, is left out" {
  // Camera B sees all 6 markings pass, and camera A sees 1 go backward.
  expect not is_easy_to_watch(Scene { disc: Disc { markings: 1, speed: 6 }, rate_a: 7, rate_b: 20 })
  expect not is_easy_to_watch(Scene { disc: Disc { markings: 1, speed: 30 }, rate_a: 5, rate_b: 6 })
  expect is_easy_to_watch(Scene { disc: Disc { markings: 1, speed: 30 }, rate_a: 5, rate_b: 7 })
}

// A deal tries every scene, so this also shows that it can't run out.
test "every level has plenty of scenes that make a puzzle" (seed: Int) {
  var rng = random.new(seed)
  for level in Level.all {
    var count = 0
    for scene in level.scenes() {
      if level.puzzle_for(scene, edit rng) is not none { count += 1 }
    }

    expect count >= 40
  }
}

test "the answer has no favorite place among the choices" {
  level = each(Level.all)
  var wins = List.filled(level.choice_count, 0)
  for seed in 0..200 {
    puzzle = level.deal(seed)
    wins[puzzle.choices.find(puzzle.answer()) else panic("the answer is offered")] += 1
  }

  fair_share = 200 / level.choice_count
  expect wins.all(count => fair_share / 2 < count < fair_share * 3 / 2)
}

test "a puzzle's real disc never hops more than a third of a gap" (level: Level, seed: Int) {
  scene = level.deal(seed).scene
  for rate in [scene.rate_a, scene.rate_b] {
    ahead = jump(scene, scene.disc.speed, rate)
    expect 3 * min(ahead, rate - ahead) <= rate
  }
}
