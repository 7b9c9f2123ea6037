// The loop that moves everything on, and paints it.
//
// There are two canvases. The lower has the land, and is painted only when the view changes. The
// upper has whatever moves.
import browser
import ../paint/bridge
import ../paint/chart
import ../paint/glass
import ../paint/drawing { begin_picture }
import ../paint/scenery { Scenery }
import ../river/point { Point }
import ../search/camera { Camera }
import ../search/foam { Foam }
import ./game
import ./viewpoint

pub fn run(canvas: HTMLCanvasElement) {
  land = document.element("canvas#land").get_context("2d") else return
  water = canvas.get_context("2d") else return
  measure(canvas)
  ResizeObserver(_ => measure(canvas)).observe(canvas)
  scenery = Scenery(game.river)
  var foam = Foam()
  var painted: Camera? = none
  var last_frame = await Window.next_frame()
  loop {
    now = await Window.next_frame()

    // A hidden tab gets no frames, so a long gap counts as a short one.
    seconds = min(now - last_frame, 250.0) / 1000.0
    last_frame = now
    viewpoint.advance(seconds)
    camera = viewpoint.camera
    if painted != camera {
      begin_picture(land, camera)
      chart.paint(land, game.river.current, scenery, camera)
      glass.within(land, camera, () => glass.paint_land(land, game.river.current, scenery, camera))
      painted = camera
    }

    foam.advance(game.river.current, camera, seconds)
    begin_picture(water, camera)
    glass.within(water, camera, () => glass.paint_foam(water, foam, camera))
    bridge.paint(water, game.river.current, camera)
    glass.paint_rim(water, camera)
  }
}

fn measure(canvas: HTMLCanvasElement) {
  box = canvas.get_bounding_client_rect()
  viewpoint.resize(Point(box.width, box.height))
}
