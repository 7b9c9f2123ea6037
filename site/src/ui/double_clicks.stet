// Keeps the second click of a double click from counting, if the first was on the map or closed a
// dialog. It would otherwise be a mark, a miss or a press of whatever is under it by then.
import browser
import page
import ../river/point { Point }

// In milliseconds, from letting go to pressing again.
const longest_gap = 500.0

// In pixels. It's a little more than a finger strays between two taps.
const widest_wobble = 24.0

// A press at this spot in the window, up to this time, makes a double click.
data FirstClick { at: Point, until: F64 }

var first: FirstClick? = none

// Whether the latest press was a second one. It can still begin a drag or a pinch.
var is_second = false

pub fn press(event: PointerEvent) {
  forget_if_elsewhere(event)
  @is_second = @first is some(first) and event.time_stamp <= first.until and not is_dialog_open()
}

pub fn forget_if_elsewhere(event: PointerEvent) {
  if @first is some(first) and first.at.distance_to(spot_of(event)) > widest_wobble {
    note_click_in_dialog.stop()
    @first = none
  }
}

// Whether a click or a tap on the map counts. If it does, it may be the first of two.
pub fn admit_tap(event: PointerEvent) -> Bool {
  if @is_second { return false }
  @first = FirstClick { at: spot_of(event), until: event.time_stamp + longest_gap }
  true
}

fn spot_of(event: PointerEvent) -> Point { Point(event.client_x, event.client_y) }

// These hear each event before the element that it's for.
pub fn intercept() {
  // A press on one of Stet's notices never reaches `press`.
  window.on_pointerdown(_ => @is_second = false, capture: true)
  window.on_click(event => click(event), capture: true)

  // This leaves the focus where it is, and selects no text.
  window.on_mousedown(event => if @is_second { event.prevent_default() }, capture: true)
}

fn click(event: browser.PointerEvent) {
  is_from_key = event.detail == 0
  if is_from_key { return }
  if is_dialog_open() {
    note_click_in_dialog(Point(event.client_x, event.client_y))
  } else if @is_second {
    event.stop_propagation()
  }
}

// The time counts from the next frame, since making a river holds the page up.
action note_click_in_dialog(at: Point) {
  restart if running

  @first = FirstClick { at, until: F64.max_value() }
  _ = await Window.next_frame()
  @first = FirstClick { at, until: window.performance.now() + longest_gap }
}

// An open dialog gets every click, even one that's outside it.
fn is_dialog_open() -> Bool { page.exists("dialog[open]") }
