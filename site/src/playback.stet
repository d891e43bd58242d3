// The clock that the disc and both cameras run on.
import ./shutter { Instant }

pub var now: Instant = 0
pub var is_paused = Window.matches_media("(prefers-reduced-motion: reduce)")

pub fn toggle_pause() { @is_paused = not @is_paused }

// Frame times are in milliseconds. A hidden tab gets no frames, so a long gap counts as a short
// one.
pub fn microseconds_between(earlier: F64, later: F64) -> Int {
  ((later - earlier) * 1000.0).round().to_int_clamped(0, shutter.second / 10)
}

task run_clock {
  run while not @is_paused

  var last_frame = await Window.next_frame()
  loop {
    frame = await Window.next_frame()
    @now = shutter.advance(@now, microseconds_between(last_frame, frame))
    last_frame = frame
  }
}
