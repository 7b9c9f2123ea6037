// The river on the screen, and the gestures that move over it.
import browser
import page
import extra/gestures
import ../river/point { Point }
import ./double_clicks
import ./frames
import ./moves
import ./status
import ./toolbar { Toolbar }
import ./viewpoint

pub view Stage() {
  var pointers = gestures.Pointers.new()
  var is_over_glass = false

  fn move(event: PointerEvent) {
    if @pointers.move(event) is some(motion) { viewpoint.drag(motion) }
    @is_over_glass = surface_under(event) == :glass
  }

  fn lift(event: PointerEvent) {
    if not @pointers.lift(event) or not double_clicks.admit_tap(event) { return }
    if surface_under(event) != :hidden_glass { moves.tap(place_of(event)) }
  }

  <section class="stage" aria-label="Map">
    <canvas id="land" aria-hidden="true"></canvas>
    <canvas
      id="water"
      role="application"
      aria-label="The river"
      tabindex="0"
      class.over-glass={@is_over_glass}
      on.mount={await frames.run(element)}
      on.pointerdown={if event.button == 0 { @pointers.press(event) }}
      on.pointermove={move(event)}
      on.pointerup={lift(event)}
      on.pointercancel={@pointers.cancel(event)}
      on.wheel.prevent={viewpoint.drag(gestures.wheel(event, always_zooms: true))}
      on.keydown.enter={if not event.repeat { moves.tap(viewpoint.aim) }}
    ></canvas>
    <p class="message" role="status">{status.message}</p>
    <Toolbar/>
  </section>
}

// The status line hides the glass's water. The paper under it is still paper.
type Surface = glass | hidden_glass | paper

fn surface_under(event: PointerEvent) -> Surface {
  if not viewpoint.camera.shows(place_of(event)) { return :paper }
  if is_on_status_line(event) { :hidden_glass } else { :glass }
}

// The pointer passes through the status line, so that a drag or a pinch can begin on it.
fn is_on_status_line(event: PointerEvent) -> Bool {
  line = page.rect(".message") else return false
  line.x <= event.client_x <= line.x + line.width
    and line.y <= event.client_y <= line.y + line.height
}

fn place_of(event: PointerEvent) -> Point { viewpoint.camera.point_under(Point(event.x, event.y)) }
