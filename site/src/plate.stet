// The disc, seen from above. It's drawn round the origin, with a radius of 100.
import ./motion { Disc, Markings, Rate }

pub const marking_shape = "M0 -13 L8 -76 A8.1 8.1 0 1 0 -8 -76 Z"

// The gradients that every drawing shares. The page draws this once.
pub view Paints() {
  <svg class="paints" aria-hidden="true">
    <defs>
      <radialGradient id="frost">
        <stop offset="0.92" stop-color="#091424"/>
        <stop offset="0.94" stop-color="#9dbfd6"/>
        <stop offset="1" stop-color="#bdd8e8"/>
      </radialGradient>
      <radialGradient id="glow">
        <stop offset="0" stop-color="#8fd8ff" stop-opacity="0.55"/>
        <stop offset="1" stop-color="#8fd8ff" stop-opacity="0"/>
      </radialGradient>
    </defs>
  </svg>
}

pub fn gap_degrees(markings: Markings) -> F64 { 360.0 / F64(markings) }

// The angle of a snapshot's first marking. It's always less than one gap, so two snapshots whose
// markings line up are the very same drawing.
pub fn snapshot_degrees(disc: Disc, rate: Rate, snapshot: u8) -> F64 {
  360.0 * F64(disc.offset(rate, snapshot)) / F64(rate * disc.markings)
}

pub fn turned(degrees: F64) -> Text { "rotate({degrees.to_fixed(2)})" }

// The face is the same all the way round, and is never redrawn. That keeps its brightness steady.
// It's dark inside its frosted rim, where a marking stands out most for the light that it may add.
pub view Face() {
  <circle class="face" r="100" fill="url(#frost)"/>
  <circle class="groove" r="93"/>
  <circle class="hub" r="7"/>
}

// Even the frost repeats with the markings, so that nothing gives away which is which.
pub view Pattern(markings: Markings, degrees: F64) {
  <g class="pattern" transform={turned(degrees)}>
    for index in 0..markings {
      <g transform={turned(F64(index) * gap_degrees(markings))}>
        <path
          class="fern"
          d="M0 -26 l-9 -9 M0 -26 l9 -9 M0 -38 l-15 -14 M0 -38 l15 -14 M0 -51 l-21 -18 M0 -51 l21 -18"
        />
        <path class="marking" d={marking_shape}/>
      </g>
    }
  </g>
}
