// Holds back what a slider drives, so that it can't flash however fast she drags (rule 18).
import browser
import ./playhead { playhead }
import ./sweep { Share }

// Flashing takes more than six changes in a second, which is three there and back.
const most_changes_a_second = 5.0
const rest_milliseconds = 1000.0 / most_changes_a_second

// At most a quarter of any 341 by 256 of the display's pixels may flash. The lab's cameras and
// meters stay within that with no damper, until each of the page's pixels is more than this many
// across (test/flashing_drag_lab.mjs).
const highest_undamped_pixel_ratio = 2.0

pub fn is_magnified() -> Bool { window.device_pixel_ratio > highest_undamped_pixel_ratio }

// This goes by the frames' own times, since those are what she sees.
fn rest() {
  start = await Window.next_frame()
  while await Window.next_frame() - start < rest_milliseconds {}
}

// A value that rests after each change. `shown` follows `wanted` at once if it has rested, and
// otherwise as soon as it has.
pub helper damper<T: Equal + Copy + Owned>(first: T) {
  pub var wanted = first
  pub var shown = first

  pub fn set(take value: T) {
    @wanted = value
    follow()
  }

  action follow() {
    skip if running

    while @shown != @wanted {
      @shown = @wanted
      await rest()
    }
  }
}

// The moment at which to draw a replay. A spiral that only grows, or only shrinks, can't flash. So
// only the direction of a drag is damped, and the discs wait where they are until they may turn
// round.
pub helper turn_damper(head: playhead) {
  live is_rewinding = damper(false)
  var turning_point: Share = 0

  pub live moment = if @is_rewinding.shown == @is_rewinding.wanted {
    head.position
  } else {
    @turning_point
  }

  pub fn drag_to(to: Share) {
    @turning_point = @moment
    head.drag_to(to)
    @is_rewinding.set(if to == @turning_point { @is_rewinding.shown } else { to < @turning_point })
  }

  task stop_waiting {
    run while not head.is_dragged

    @is_rewinding.set(@is_rewinding.shown)
  }
}
