// The disc in slow motion, on its way from one snapshot to the next.
import math { tau }
import ./motion { Disc, Markings, Rate }
import ./plate
import ./sweep { Share }
import ./wording

const trail_start = 111.0
const trail_room = 27.0
const widest_winding = 9.0
const arrow_radius = 92.0

pub view ReplayDisc(disc: Disc, rate: Rate, share: Share) {
  live turns = sweep.turns(disc, rate, share)
  live winding = min(widest_winding, trail_room / sweep.turns(disc, rate, sweep.whole))
  live seen_turns = F64(disc.drift(rate)) / F64(rate * disc.markings)

  <svg
    class="replay-disc"
    viewBox="-145 -145 290 290"
    role="img"
    aria-label="The disc makes {wording.turns_between(disc, rate)}"
  >
    <plate.Face/>
    <plate.Pattern markings={disc.markings} degrees={360.0 * @turns}/>
    <Outlines markings={disc.markings}/>
    <path class="trail" d={spiral(@turns, trail_start, @winding)}/>
    <g class="tag" transform={plate.turned(360.0 * @turns)}>
      <path d="M0 -77 V{-trail_start - @winding * @turns}"/>
      <circle cy="-77" r="5.5"/>
      <circle cy={-trail_start - @winding * @turns} r="4.5"/>
    </g>
    if share == sweep.whole {
      match disc.look(rate) {
        :forward(_) | :backward(_) => <Arrow turns={@seen_turns}/>
        :flipping => {
          <Arrow turns={@seen_turns}/>
          <Arrow turns={-@seen_turns}/>
        }
        :still => {}
      }
    }
  </svg>
}

// Where the markings were in the first snapshot. These are lighter than a marking, so they go on
// top, where it can't blink them out.
view Outlines(markings: Markings) {
  for index in 0..markings {
    <path
      class="outline"
      d={plate.marking_shape}
      transform={plate.turned(F64(index) * plate.gap_degrees(markings))}
    />
  }
}

// The short hop that the eye takes for the whole journey.
view Arrow(turns: F64) {
  <g class="hop">
    <path class="shaft" d={spiral(turns, arrow_radius, 0.0)}/>
    <path
      class="head"
      transform={plate.turned(360.0 * turns)}
      d="M0 {-arrow_radius} m{3.0 * turns / turns.abs()} 0 l{-13.0 * turns / turns.abs()} -8 v16 Z"
    />
  </g>
}

// A path that sets out from twelve o'clock, and moves outward by `winding` with each turn.
fn spiral(turns: F64, radius: F64, winding: F64) -> Text {
  steps = (turns.abs() * 60.0).ceil().to_int_clamped(1, 2000)
  var path = "M0 {-radius}"
  for step in 1..=steps {
    along = turns * F64(step) / F64(steps)
    reach = radius + winding * along
    (x, y) = (reach * (tau * along).sin(), -reach * (tau * along).cos())
    path.add(" L{x.to_fixed(1)} {y.to_fixed(1)}")
  }

  path
}
