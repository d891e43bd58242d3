// A chart of what each camera would see at every speed, with the speeds that fit picked out.
import ./motion { Rate, Speed }
import ./scene { Camera, Scene }
import ./steady { Steady }
import ./wording

// A row has its camera's name above its bars, which are tall enough to label in the largest text.
const row_height = 100
const axis_depth = 62
const tallest_bar = 32

// The speeds that the chart covers.
data Span { bottom: Speed, top: Speed }

fn Span.size(self) -> Int { @top - @bottom + 1 }

fn Span.speeds(self) -> List<Speed> { List.filled_by(@size(), index => Speed(@bottom + index)) }

// The chart has no viewBox, and places things across by percentages, so its text never shrinks.
fn across(place: F64, span: Span) -> Text { "{(100.0 * place / F64(span.size())).to_fixed(2)}%" }

fn middle_of(speed: Int, span: Span) -> Text { across(F64(speed - span.bottom) + 0.5, span) }

fn tip_of(drift: Int, rate: Rate) -> F64 { -F64(2 * drift * tallest_bar) / F64(rate) }

// Whether two labels would touch even on a screen that's wider than a phone's.
fn is_tight(labeled: [Speed], span: Span) -> Bool {
  span.size() > 40 and labeled.any(speed => labeled.any(other => other == speed + 1))
}

fn fitting_list(scene: Scene, camera: Camera, span: Span) -> Text {
  wording.fitting(camera, span.speeds().filter(speed => scene.fits(speed, camera)))
}

// What's written under the chart if every speed fits.
fn longest_lists(cameras: [Camera], span: Span) -> Text {
  cameras.map(camera => wording.fitting(camera, span.speeds())).join("\n")
}

pub view SpeedMap(
  scene: Scene,
  top: Speed,
  labeled: [Speed],
  cameras: [Camera],
  bottom: Speed = 1,
) {
  live span = Span { bottom, top }
  live rows_height = cameras.size * row_height

  <section id="speed-map" class="speed-map panel" aria-label="Speed map">
    <h2>"What every speed would look like"</h2>
    <svg height={@rows_height + 30} aria-hidden="true">
      for speed in bottom..=top {
        if cameras.size == Camera.all.size and scene.fits_both(speed) {
          <rect
            class="both"
            x={across(F64(speed - bottom), @span)}
            width={across(1.0, @span)}
            height={@rows_height}
            rx="4"
          />
        }
      }
      for row, camera in cameras key camera {
        <g class="camera-{camera.name}" transform="translate(0 {row * row_height + axis_depth})">
          <line class="axis" x2="100%"/>
          for speed in bottom..=top {
            <Bar scene={scene} camera={camera} speed={speed} span={@span}/>
          }
          <RowLabels scene={scene} camera={camera} span={@span}/>
        </g>
      }
      <g class="labels" class.crowded={top > 9} class.tight={is_tight(labeled, @span)}>
        for speed in labeled {
          <line x1={middle_of(speed, @span)} x2={middle_of(speed, @span)} y2={@rows_height + 3}/>
          <text x={middle_of(speed, @span)} y={@rows_height + 16}>"{speed}"</text>
        }
      </g>
    </svg>
    <p class="legend">
      "Turns a second run across. Up seems forward, and down seems backward, in markings a second."
    </p>
    <p class="lists">
      <Steady longest={[longest_lists(cameras, @span)]}>
        for camera in cameras {
          <span class="fitting camera-{camera.name}">{fitting_list(scene, camera, @span)}</span>
        }
      </Steady>
    </p>
  </section>
}

view RowLabels(scene: Scene, camera: Camera, span: Span) {
  (forward, backward) = scene.largest_readings(camera, span.bottom, span.top)
  rate = scene.rate(camera)

  <text class="name" y={-tallest_bar - 12}>"Camera {camera.letter}"</text>
  <g class="scale" transform="translate(-5 0)">
    if forward > 0 { <text y={tip_of(forward, rate)}>"+{forward}"</text> }
    <text y="0">"0"</text>
    if backward > 0 { <text y={tip_of(-backward, rate)}>"−{backward}"</text> }
  </g>
}

view Bar(scene: Scene, camera: Camera, speed: Speed, span: Span) {
  live rate = scene.rate(camera)
  live disc = scene.at_speed(speed).disc
  live tip = tip_of(@disc.drift(@rate), @rate)
  live x = middle_of(speed, span)

  <g class="bar" class.fits={scene.fits(speed, camera)}>
    <line x1={@x} x2={@x} y1={if @disc.look(@rate) == :flipping { -@tip } else { 0.0 }} y2={@tip}/>
    <circle cx={@x} cy={@tip} r="2"/>
  </g>
}
