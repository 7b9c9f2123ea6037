// Catches the second click of a double click, once the first has closed a dialog. That click would
// otherwise count as a mark, a miss or a press of whatever lay underneath.
import ../river/point { Point }

var covered: Point? = none

// The time counts from the next frame, since making a river holds the page up.
pub action put_under(click: PointerEvent) {
  restart if running

  @covered = Point(click.client_x, click.client_y)
  _ = await Window.next_frame()
  await sleep(500ms)
  @covered = none
}

pub view Cover() {
  if @covered is some(at) {
    <div style.left="{at.x}px" style.top="{at.y}px" on.mousedown={event.prevent_default()}></div>
  }
}
