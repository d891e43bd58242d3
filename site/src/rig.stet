// The real disc, floating over its magnets, as the naked eye sees it.
import math { tau }
import ./motion { Disc }
import ./plate
import ./playback
import ./shutter
import ./steady { Steady }
import ./wording

// Once this many markings pass in a second, they've blurred into a ring, and aren't drawn at all.
// So the screen's own frame rate can't act as a third camera.
const blurring_passes = 7

const magnet_count = 14

pub view Rig(disc: Disc, is_secret: Bool) {
  live blur = min(1.0, F64(disc.passes() - 1) / F64(blurring_passes - 1))

  <section class="rig panel" aria-label="The real disc">
    <h2>"The real disc"</h2>
    <svg
      viewBox="-130 -120 260 250"
      role="img"
      aria-label="A frosted disc floats above a ring of magnets"
    >
      <Magnets/>
      <ellipse cy="30" rx="130" ry="58" fill="url(#glow)"/>
      <path
        class="field"
        d="M-88 62 C-128 30 -128 -30 -100 -62 M88 62 C128 30 128 -30 100 -62 M-50 74 C-70 40 -72 0 -60 -30 M50 74 C70 40 72 0 60 -30 M0 78 V-20"
      />
      <g class="floating">
        <path class="edge" d="M-100 -44 v12 a100 42 0 0 0 200 0 v-12 Z"/>
        <g transform="translate(0 -44) scale(1 0.42)">
          <plate.Face/>
          <g class="blur" opacity={@blur}>
            <circle class="smear" r="72"/>
            <circle class="smear" r="50"/>
            <circle class="streak" r="84"/>
            <circle class="streak" r="60"/>
            <circle class="streak" r="34"/>
          </g>
          if disc.passes() < blurring_passes {
            <g opacity={1.0 - @blur}><TurningMarkings disc={disc}/></g>
          }
        </g>
        for x in [-78, -30, 24, 74] {
          <ellipse class="mist" cx={x} cy="4" rx="40" ry="15" fill="url(#glow)"/>
        }
      </g>
      <path class="arrow" d="M-52 -98 Q0 -114 52 -98 l-8 -8 m8 8 l-11 3"/>
    </svg>
    <p class="truth">
      <span>
        <Steady longest={["0 markings, turning forward"]}>
          "{disc.markings.with_noun("marking", "markings")}, turning forward"
        </Steady>
      </span>
      <b>
        <Steady longest={["00 turns a second"]}>
          if is_secret { "? turns a second" } else { {wording.turns_a_second(disc.speed)} }
        </Steady>
      </b>
    </p>
  </section>
}

view TurningMarkings(disc: Disc) {
  live turns = F64(playback.now * disc.speed % shutter.second) / F64(shutter.second)

  <plate.Pattern markings={disc.markings} degrees={360.0 * @turns}/>
}

// The magnets' places on the base, from the back to the front, so that near ones hide far ones.
fn magnet_places() -> List<(Int, F64, F64)> {
  var places = List.filled_by(magnet_count, index => {
    angle = tau * (F64(index) + 0.5) / F64(magnet_count)
    (Int(index), 88.0 * angle.sin(), 62.0 + 30.0 * angle.cos())
  })

  places.sort_by(place => -min(place.0, magnet_count - 1 - place.0))
  places
}

view Magnets() {
  <path class="base-edge" d="M-118 72 v10 a118 44 0 0 0 236 0 v-10 Z"/>
  <ellipse class="base" cy="72" rx="118" ry="44"/>
  for (index, x, y) in magnet_places() key index {
    <g class="magnet" class.south={index % 2 == 1} transform="translate({x} {y})">
      <path d="M-14 0 v11 a14 5.5 0 0 0 28 0 v-11 Z"/>
      <ellipse rx="14" ry="5.5"/>
    </g>
  }
}
