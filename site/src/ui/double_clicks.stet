// Keeps the second click of a double click from counting, if the first was on the map or closed a
// dialog. It would otherwise be a mark, a miss or a press of whatever is under it by then.
//
// Each click goes through these steps, in this order:
// 1. `press` decides whether it's a second click. The later steps go by that, until the next press.
// 2. `keep_focus` stops a second click from moving the focus, or selecting text.
// 3. `admit_tap` refuses a second click on the map, and notes any other there as a first. The map
//    calls it, since only the map can tell a tap from a drag.
// 4. `lift` ends the double click if the press has turned into a drag.
// 5. `click` keeps a second click from a button, and notes any click in a dialog as a first.
import browser
import page
import ../river/point { Point }

// In milliseconds, from letting go to pressing again.
const longest_gap = 500.0

// In pixels. It's a little more than a finger strays between two taps.
const widest_wobble = 24.0

// Making a river holds the page up. So after a dialog's click, the time counts from the next frame.
type Deadline = at(time: F64) | not_yet_counting

// A press at this spot in the window, by this deadline, makes a double click.
data FirstClick { spot: Point, deadline: Deadline }

var first: FirstClick? = none

// Whether the latest press was a second one. It can still begin a drag or a pinch.
var is_second = false

// The page's `main` element, inside which a double click counts once.
pub view Main(children: view(), ...main) {
  <main on.mount={intercept()} on.pointerdown={press(event)} on.pointerup={lift(event)} ...>
    children()
  </main>
}

// These have to hear each event before the element that it's for, which a handler can't.
fn intercept() {
  window.on_mousedown(event => keep_focus(event), capture: true)
  window.on_click(event => click(event), capture: true)
}

fn press(event: PointerEvent) {
  forget_if_elsewhere(event)
  @is_second = is_in_time(event) and not is_dialog_open()
}

fn keep_focus(event: MouseEvent) {
  if is_of_second_press(event) { event.prevent_default() }
}

pub fn admit_tap(event: PointerEvent) -> Bool {
  if @is_second { return false }
  @first = FirstClick { spot: spot_of(event), deadline: :at(event.time_stamp + longest_gap) }
  true
}

// After a drag, other water lies under the first click's spot, so a click there is a new try.
fn lift(event: PointerEvent) { forget_if_elsewhere(event) }

fn click(event: browser.PointerEvent) {
  is_from_key = event.detail == 0
  if is_from_key { return }
  if is_dialog_open() {
    note_click_in_dialog(Point(event.client_x, event.client_y))
  } else if is_of_second_press(event) {
    event.stop_propagation()
  }
}

action note_click_in_dialog(spot: Point) {
  restart if running

  @first = FirstClick { spot, deadline: :not_yet_counting }
  _ = await Window.next_frame()
  @first = FirstClick { spot, deadline: :at(window.performance.now() + longest_gap) }
}

fn is_in_time(event: PointerEvent) -> Bool {
  match @first?.deadline {
    none => false
    some(:not_yet_counting) => true
    some(:at(time)) => event.time_stamp <= time
  }
}

fn forget_if_elsewhere(event: PointerEvent) {
  if @first is some(first) and first.spot.distance_to(spot_of(event)) > widest_wobble {
    note_click_in_dialog.stop()
    @first = none
  }
}

fn spot_of(event: PointerEvent) -> Point { Point(event.client_x, event.client_y) }

// Stet draws its notices outside `main`, where `press` hears nothing. A click on one always counts.
fn is_of_second_press(event: MouseEvent) -> Bool {
  @is_second and document.element("main").contains(event.target?.as<Node>())
}

// An open dialog gets every click, even one that's outside it.
fn is_dialog_open() -> Bool { page.exists("dialog[open]") }
