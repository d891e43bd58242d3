// The clock that the disc and both cameras run on.
import ./shutter { Instant }

pub var now: Instant = 0
pub var is_paused = prefers_stillness()

pub fn prefers_stillness() -> Bool { Window.matches_media("(prefers-reduced-motion: reduce)") }

pub fn toggle_pause() { @is_paused = not @is_paused }

task run_clock {
  run while not @is_paused

  var last_frame = await Window.next_frame()
  loop {
    frame = await Window.next_frame()
    microseconds = ((frame - last_frame) * 1000.0).round().to_int_clamped(0, shutter.second)
    @now = shutter.advance(@now, microseconds)
    last_frame = frame
  }
}
