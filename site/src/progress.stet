// What the player has done so far, which the browser keeps.
import json { Json }
import ./levels { Level }
import ./round { Outcome }

pub const stars_per_level = 3

pub type Stars = Int where 0 <= it <= stars_per_level

pub type Progress {
  pub readonly has_learned: Bool = false,
  // These go by a level's name, so renaming a level would lose them.
  stars: Map<Text, Stars> = Map(),
  pub readonly streak: u32 = 0,
  pub readonly best_streak: u32 = 0,
  // How many mysteries she has proved, and how many of those with one film.
  pub readonly proved: u32 = 0,
  pub readonly with_one_film: u32 = 0,
}
  claim @streak <= @best_streak
  claim @with_one_film <= @proved
  claim every method { keeps_winnings(old self, self) }

pub Progress is Json

// Nothing that she had won has been taken away. That includes stars under a name that's no level's
// here, which a newer version of the page may have saved.
spec fn keeps_winnings(was: Progress, now: Progress) -> Bool {
  now.best_streak >= was.best_streak
    and now.proved >= was.proved
    and now.with_one_film >= was.with_one_film
    and every name, count in was.stars { now.stars.get(name) is some(kept) and kept >= count }
}

// The same, as the page shows it.
pub proof fn shown_stars_are_kept(was: Progress, now: Progress) {
  require keeps_winnings(was, now)
  claim every level: Level { now.stars_at(level) >= was.stars_at(level) }
  claim now.total_stars() >= was.total_stars()
}

// What's saved reads back, so a reload loses nothing.
pub proof fn saved_text_reads_back(saved: Progress) { claim read(json.encode(saved)) == saved }

pub fn read(text: Str) -> Progress { json.try_decode<Progress>(text) else rescue(text).kept }

pub fn is_damaged(text: Str) -> Bool { rescue(text).has_dropped }

data Rescue { kept: Progress = Progress {}, has_dropped: Bool }

// Keeps each part that makes sense by itself. If one is there twice, she gets the better.
fn rescue(text: Str) -> Rescue {
  options = json.Options { allow_duplicates: true, keep_deeper_raw: true }
  document = json.parse_with(text, options) catch _ { return Rescue { has_dropped: true } }
  parts = document.root().as_object() else return Rescue { has_dropped: true }

  var has_learned = false, stars = Map<Text, Stars>(), streak: u32 = 0, best_streak: u32 = 0
  var proved: u32 = 0, with_one_film: u32 = 0
  var has_dropped = false
  for part in parts {
    {
      match part.name {
        "has_learned" => has_learned = part.value.bool() or has_learned
        "streak" => streak = max(streak, read_count(part.value))
        "best_streak" => best_streak = max(best_streak, read_count(part.value))
        "proved" => proved = max(proved, read_count(part.value))
        "with_one_film" => with_one_film = max(with_one_film, read_count(part.value))
        "stars" => for level in part.value.entries() {
          count = read_stars(level.value) catch _ {
            has_dropped = true
            continue
          }

          stars[level.name] = max(count, stars.get(level.name) else 0)
        }
        else => {}
      }
    } catch _ {
      has_dropped = true
    }
  }

  best_streak = max(best_streak, streak)
  proved = max(proved, with_one_film)
  kept = Progress { has_learned, stars, streak, best_streak, proved, with_one_film }
  Rescue { kept, has_dropped }
}

fn read_stars(value: json.Node) -> Stars { value.decimal(0, stars_per_level, places: 0) }

fn read_count(value: json.Node) -> u32 { u32(value.decimal(0, u32.max_value(), places: 0)) }

pub fn Progress.new() -> Progress { Progress {} }

pub fn Progress.stars_at(self, level: Level) -> Stars { @stars.get(level.name) else 0 }

pub fn Progress.is_done_with(self, level: Level) -> Bool { @stars_at(level) == stars_per_level }

pub fn Progress.first_unfinished(self) -> Level? {
  Level.all.first_where(level => not @is_done_with(level))
}

pub fn Progress.total_stars(self) -> Int { Level.all.sum(level => @stars_at(level)) }

pub fn Progress.finish_lessons(edit self) {
  // It wins nothing, and doesn't cost her the streak.
  claim identical(self, Progress { ..old self, has_learned: true })

  @has_learned = true
}

// Any right answer earns a star, but only one without a hint adds to the streak. Returns whether
// this earned the level's last star.
pub fn Progress.record(edit self, level: Level, outcome: Outcome) -> Bool {
  spec earned = if outcome == :missed { 0 } else { 1 }
  claim @stars_at(level) == min(stars_per_level, old @stars_at(level) + earned)
  claim result == (earned == 1 and old @stars_at(level) == stars_per_level - 1)

  // No other level's stars change, and the streak follows the outcome.
  claim every other: Level {
    other == level or @stars_at(other) == (old self).stars_at(other)
  }

  claim @streak == match outcome {
    :solved => min(old @streak + 1, u32.max_value())
    :solved_with_hint => old @streak
    :missed => 0
  }

  claim @best_streak == max(old @best_streak, @streak)
  claim @has_learned == old @has_learned
  claim @proved == old @proved and @with_one_film == old @with_one_film

  was_done = @is_done_with(level)
  match outcome {
    :solved => @streak = @streak.checked_add(1) else @streak
    :solved_with_hint => {}
    :missed => @streak = 0
  }

  @best_streak = max(@best_streak, @streak)
  if outcome != :missed {
    @stars[level.name] = min(stars_per_level, @stars_at(level) + 1)
  }

  @is_done_with(level) and not was_done
}

pub fn Progress.record_proof(edit self, is_one_film: Bool) {
  claim @proved == min(old @proved + 1, u32.max_value())
  claim @with_one_film == min(old @with_one_film + if is_one_film { 1 } else { 0 }, u32.max_value())

  // Stars and streaks are untouched.
  claim identical(self, Progress { ..old self, proved: @proved, with_one_film: @with_one_film })

  @proved = @proved.checked_add(1) else @proved
  if is_one_film {
    @with_one_film = @with_one_film.checked_add(1) else @with_one_film
  }
}

test "progress that the page has saved is never called damaged" (saved: Progress) {
  expect rescue(json.encode(saved)) == Rescue { kept: saved, has_dropped: false }
}
