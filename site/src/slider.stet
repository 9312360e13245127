// A slider for points, which a finger can scroll past. The browser's own jumps to a finger as soon
// as it lands, so here a touch counts only once it has gone sideways, or has turned out to be a
// tap.
import browser
import ../../share/points { budget }

// These are in pixels. By `least_drag`, a browser has decided whether a swipe scrolls.
const least_drag = 16.0
const most_tap_slip = 5.0

// A touch that may be a scroll. `offered` is where the browser would have put the knob.
data Doubt { can_be_tap: Bool, offered: Int? = none }

pub view Slider(label: Str, points: Int, on.slide: Int) {
  var landed = (0.0, 0.0)
  var doubt: Doubt? = none

  fn travel(pointer: PointerEvent) -> (F64, F64) {
    ((pointer.client_x - @landed.0).abs(), (pointer.client_y - @landed.1).abs())
  }

  // A touch that can't be canceled has landed on a moving list, to stop it.
  fn land(touch: EventHandle) {
    @doubt = Doubt { can_be_tap: browser.event_of(touch)?.cancelable == true }
  }

  fn lift(touch: EventHandle) {
    if browser.event_of(touch)?.as<TouchEvent>()?.target_touches.size == 0 { @doubt = none }
  }

  // Once the browser begins to scroll, it sends no pointermove or pointerup.
  <input
    type="range"
    min="0"
    max={budget}
    tabindex="-1"
    autocomplete="off"
    aria-label={label}
    value={points}
    on.input={if edit @doubt is some(touch) { touch.offered = value } else { on.slide(value) }}
    on.pointerdown={@landed = (event.client_x, event.client_y)}
    on.pointermove={
      (across, down) = travel(event)
      if across >= least_drag and across > down { @doubt = none }
    }
    on.pointerup={
      is_tap = @doubt?.can_be_tap == true and travel(event).1 <= most_tap_slip
      if is_tap and @doubt?.offered is some(tapped) { on.slide(tapped) }
    }
    on.touchstart={land(event.handle)}
    on.touchend={lift(event.handle)}
    on.touchcancel={lift(event.handle)}
  />
}
