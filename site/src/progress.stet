// What the player has done so far, which the browser keeps.
import json { Json }
import ./levels { Level }
import ./round { Outcome }

pub const stars_per_level = 3

pub type Stars = Int where 0 <= it <= stars_per_level

pub type Progress {
  pub has_learned: Bool = false,
  // These go by a level's name, so that levels can be added or reordered.
  stars: Map<Text, Stars> = Map(),
  pub readonly streak: u32 = 0,
  pub readonly best_streak: u32 = 0,
}
  claim @streak <= @best_streak

pub Progress is Json

pub fn Progress.new() -> Progress { Progress {} }

pub fn Progress.stars_at(self, level: Level) -> Stars { @stars.get(level.name) else 0 }

pub fn Progress.is_done_with(self, level: Level) -> Bool { @stars_at(level) == stars_per_level }

pub fn Progress.first_unfinished(self) -> Level? {
  Level.all.first_where(level => not @is_done_with(level))
}

pub fn Progress.total_stars(self) -> Int { Level.all.sum(level => @stars_at(level)) }

// Any right answer earns a star, but only one without a hint adds to the streak.
pub fn Progress.record(edit self, level: Level, outcome: Outcome) {
  spec earned = if outcome == :missed { 0 } else { 1 }
  claim @stars_at(level) == min(stars_per_level, old @stars_at(level) + earned)

  // Nothing that she has won is ever taken away.
  claim every other: Level { @stars_at(other) >= (old self).stars_at(other) }
  claim @best_streak >= old @best_streak

  match outcome {
    :solved => @streak = @streak.checked_add(1) else @streak
    :solved_with_hint => {}
    :missed => @streak = 0
  }

  @best_streak = max(@best_streak, @streak)
  if outcome != :missed {
    @stars[level.name] = min(stars_per_level, @stars_at(level) + 1)
  }
}
