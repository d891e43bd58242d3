// What a detective works with: camera B's dial, the readings so far, and the suspects.
import ./casebook
import ./inquiry { most_films }
import ./motion { Disc, Rate, Speed }
import ./wording

pub view RateDial() {
  live films_left = most_films - casebook.attempt.films.size
  live showing = if casebook.debrief is some(debrief) {
    debrief.scene.rate_b
  } else {
    casebook.attempt.watched
  }

  <div class="pad camera-b" role="group" aria-label="Camera B's dial">
    <span>"Film with camera B, in snapshots a second"</span>
    for rate in casebook.shown.dial {
      <button
        aria-label="Film at {rate}"
        aria-pressed={rate == @showing}
        class.filmed={casebook.attempt.films.has(rate)}
        disabled={not casebook.attempt.can_film(rate)}
        on.click={casebook.film(rate)}
      >
        "{rate}"
      </button>
    }
    <span>
      if casebook.attempt.is_over() {
        "Filming is over."
      } else if @films_left > 0 {
        "{@films_left.with_noun("film", "films")} left."
      } else {
        "No films left, but you can go back to either."
      }
    </span>
  </div>
}

pub view Clues() {
  <ul class="clues" aria-label="Your evidence" aria-live="polite">
    <li class="camera-a"><Clue source="Camera A" rate={casebook.shown.rate_a}/></li>
    for rate in casebook.attempt.films {
      <li class="camera-b"><Clue source="Film" rate={rate}/></li>
    }
  </ul>
}

view Clue(source: Str, rate: Rate) {
  look = casebook.attempt.stand_in().look(rate)

  <span>"{source} at {rate}: "</span>
  <b>
    if look == :flipping { "both ways" } else { {wording.reading(look)} }
  </b>
}

pub view Suspects() {
  <div class="pad suspects" role="group" aria-label="Suspects">
    <span>
      "Suspects, in turns a second. "
      if not casebook.attempt.is_over() { "Press to cross out." }
    </span>
    for speed in casebook.shown.suspects { <Suspect speed={speed}/> }
  </div>
}

view Suspect(speed: Speed) {
  live is_crossed = casebook.attempt.crossed_out.has(speed)
  live passes = Disc { markings: casebook.shown.markings, speed }.passes()
  live is_real = speed == casebook.debrief?.scene.disc.speed

  <button
    class="plain suspect"
    class.crossed={@is_crossed}
    class.right={@is_real}
    class.wrong={not @is_real and speed == casebook.attempt.guess}
    aria-label="Cross out {speed}"
    aria-pressed={@is_crossed}
    disabled={casebook.attempt.is_over()}
    on.click={casebook.toggle_cross(speed)}
  >
    <b>"{speed}"</b>
    <small>"× {casebook.shown.markings} = {@passes}"</small>
  </button>
}
