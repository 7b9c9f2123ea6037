// The river on the screen, and the gestures that move over it.
import browser
import extra/gestures
import extra/zoomable/buttons
import ../river/point { Point }
import ./frames
import ./viewpoint

pub view Stage() {
  var pointers = gestures.Pointers.new()

  <section class="stage" aria-label="Map">
    <canvas id="land" aria-hidden="true"></canvas>
    <canvas
      id="water"
      role="application"
      aria-label="The river"
      tabindex="0"
      on.mount={await frames.run(element)}
      on.pointerdown={if event.button == 0 { @pointers.press(event) }}
      on.pointermove={if @pointers.move(event) is some(motion) { viewpoint.drag(motion) }}
      on.pointerup={if @pointers.lift(event) { tap(Point(event.x, event.y)) }}
      on.pointercancel={@pointers.cancel(event)}
      on.wheel.prevent={viewpoint.drag(gestures.wheel(event, always_zooms: true))}
      on.keydown={steer(event)}
    ></canvas>
    <buttons.Buttons
      can_zoom_in={viewpoint.can_zoom_in}
      can_zoom_out={viewpoint.can_zoom_out}
      on.zoom={viewpoint.zoom(value)}
    />
  </section>
}

fn tap(pixel: Point) { viewpoint.look_at(viewpoint.camera.point_under(pixel)) }

fn steer(event: KeyEvent) {
  size = viewpoint.camera.size
  motion = gestures.key(event, size.x, size.y) else return
  event.prevent_default()
  viewpoint.nudge(motion)
}
