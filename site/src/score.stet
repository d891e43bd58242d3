// The levels, with the stars that each has earned, the streak, and the detective's score.
import icons { Icon }
import ./game
import ./levels { Level }
import ./progress { stars_per_level }
import ./saved_progress

pub view LevelButtons() {
  <div class="steps" role="group" aria-label="Levels">
    <span>"Level"</span>
    for level in Level.all {
      stars = saved_progress.standing.stars_at(level)
      <button
        aria-label="Level {level.number()}"
        aria-pressed={level == game.level}
        data-tip="{level.title}: {stars} of {stars_per_level} stars"
        on.click={game.open(level)}
      >
        "{level.number()}"
        <span class="stars">
          for star in 0..stars_per_level {
            <span class="star" class.earned={star < stars}><Icon name={icons.star}/></span>
          }
        </span>
      </button>
    }
  </div>
}

pub view Tally() {
  <p class="tally">
    <span>
      "Stars "
      <b>"{saved_progress.standing.total_stars()} of {stars_per_level * Level.all.size}"</b>
    </span>
    <span>"Streak " <b>"{saved_progress.standing.streak}"</b></span>
    <span>"Best " <b>"{saved_progress.standing.best_streak}"</b></span>
  </p>
}

pub view ProofTally() {
  <p class="tally">
    <span>"Proved " <b>"{saved_progress.standing.proved}"</b></span>
    <span>"With one film " <b>"{saved_progress.standing.with_one_film}"</b></span>
  </p>
}

// Shown with the answer that earns a level's last star.
pub view Milestone() {
  <p class="milestone">
    <Icon name={icons.sparkles}/>
    if saved_progress.standing.first_unfinished() is none {
      "That's every star. You'll never trust a wagon wheel again."
    } else {
      "Level {game.level.number()} is complete."
    }
  </p>
}
