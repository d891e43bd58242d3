// A chart of what each camera would see at every speed, with the speeds that fit picked out.
import ./motion { Speed }
import ./scene { Camera, Scene }

const row_height = 54
const tallest_bar = 22

// The chart has no viewBox, and places things across by percentages, so its text never shrinks.
fn across(place: F64, top: Speed) -> Text { "{(100.0 * place / F64(top)).to_fixed(2)}%" }

fn middle_of(speed: Int, top: Speed) -> Text { across(F64(speed) - 0.5, top) }

fn fitting_speeds(scene: Scene, camera: Camera, top: Speed) -> Text {
  var speeds = List<Text>()
  for speed in 1..=top {
    if scene.fits(speed, camera) { speeds.push("{speed}") }
  }

  speeds.join(", ")
}

pub view SpeedMap(scene: Scene, top: Speed, labeled: [Speed], cameras: [Camera]) {
  live rows_height = cameras.size * row_height

  <section id="speed-map" class="speed-map panel" aria-label="Speed map">
    <h2>"What every speed would look like"</h2>
    <svg width="100%" height={@rows_height + 30} aria-hidden="true">
      for speed in 1..=top {
        if cameras.size == Camera.all.size and scene.fits_both(speed) {
          <rect
            class="both"
            x={across(F64(speed - 1), top)}
            width={across(1.0, top)}
            height={@rows_height}
            rx="4"
          />
        }
      }
      for row, camera in cameras key camera {
        <g
          class="camera-{camera.name}"
          transform="translate(0 {row * row_height + row_height / 2})"
        >
          <line class="axis" x2="100%"/>
          for speed in 1..=top {
            <Bar scene={scene} camera={camera} speed={speed} top={top}/>
          }
        </g>
      }
      <g class="labels" class.crowded={top > 12}>
        for speed in labeled {
          <line x1={middle_of(speed, top)} x2={middle_of(speed, top)} y2={@rows_height + 3}/>
          <text x={middle_of(speed, top)} y={@rows_height + 16}>"{speed}"</text>
        }
      </g>
    </svg>
    <p class="legend">"Turns a second run across. Up seems forward, and down seems backward."</p>
    for camera in cameras {
      <p class="fitting camera-{camera.name}">
        "Camera {camera.letter} fits {fitting_speeds(scene, camera, top)}"
      </p>
    }
  </section>
}

view Bar(scene: Scene, camera: Camera, speed: Speed, top: Speed) {
  live rate = scene.rate(camera)
  live disc = scene.at_speed(speed).disc
  live tip = -F64(2 * @disc.drift(@rate) * tallest_bar) / F64(@rate)
  live x = middle_of(speed, top)

  <g class="bar" class.fits={scene.fits(speed, camera)}>
    <line x1={@x} x2={@x} y1={if @disc.look(@rate) == :flipping { -@tip } else { 0.0 }} y2={@tip}/>
    <circle cx={@x} cy={@tip} r="2"/>
  </g>
}
