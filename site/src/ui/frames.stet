// The loop that moves everything on, and paints it.
//
// There are two canvases. The lower has the land and the ink, and is painted only when those
// change. The upper has whatever moves, and whatever stands above that.
import browser
import ../paint/aids
import ../paint/bridge
import ../paint/chart
import ../paint/drawing { Pen, begin_picture }
import ../paint/finds
import ../paint/glass
import ../paint/hooks
import ../paint/scenery { Scenery }
import ../paint/survey as surveys { Survey, paint_marks }
import ../river/point { Point }
import ../search/camera { Camera }
import ../search/flag as flags { place_flag }
import ../search/flotsam { Flotsam }
import ../search/foam { Foam }
import ../search/inking { Inking }
import ./animations
import ./game
import ./hint_ring
import ./viewpoint

// The flag's place is looked for again when she zooms, but not when she pans.
live lens = Camera { center: Point {}, scale: viewpoint.camera.scale, size: viewpoint.camera.size }
live flag = place_flag(game.river, game.mystery, @lens)

pub fn run(canvas: HTMLCanvasElement) {
  land = document.element("canvas#land").get_context("2d") else return
  water = canvas.get_context("2d") else return
  measure(canvas)

  // The scale to begin at depends on the size that was just measured.
  viewpoint.begin()
  ResizeObserver(_ => measure(canvas)).observe(canvas)
  loop { await run_river(land, water) }
}

// Returns when another river is chosen.
fn run_river(land: Pen, water: Pen) {
  choice = game.river.choice
  scenery = Scenery(game.river)
  survey = Survey(game.river)
  var foam = Foam(), inking = Inking()
  var flotsam = Flotsam(game.river, game.mystery.hiding_place)
  var painted: Camera? = none
  var last_frame = await Window.next_frame()
  loop {
    now = await Window.next_frame()
    if game.river.choice != choice { return }

    // A hidden tab gets no frames, so a long gap counts as a short one.
    seconds = min(now - last_frame, 250.0) / 1000.0
    last_frame = now
    viewpoint.advance(seconds)
    foam.advance(game.river.current, viewpoint.camera, seconds)
    flotsam.advance(game.river.current, seconds)
    animations.advance(seconds)
    if inking.advance(game.logbook, seconds) or painted != viewpoint.camera {
      paint_land(land, scenery, survey, inking)
      painted = viewpoint.camera
    }

    paint_water(water, foam, flotsam, inking)
  }
}

fn measure(canvas: HTMLCanvasElement) {
  box = canvas.get_bounding_client_rect()
  viewpoint.resize(Point(box.width, box.height))
}

fn paint_land(pen: Pen, scenery: Scenery, survey: Survey, inking: Inking) {
  camera = viewpoint.camera
  begin_picture(pen, camera)
  chart.paint(pen, game.river.current, scenery, camera)
  survey.paint(pen, game.river, inking, camera, :on_paper)
  glass.within(pen, camera, () => {
    glass.paint_land(pen, game.river.current, scenery, camera)
    survey.paint(pen, game.river, inking, camera, :in_glass)
  })
}

fn paint_water(pen: Pen, foam: Foam, flotsam: Flotsam, inking: Inking) {
  camera = viewpoint.camera
  begin_picture(pen, camera)
  glass.within(pen, camera, () => {
    glass.paint_foam(pen, foam, camera)
    for leaf in animations.leaves { aids.paint_leaf(pen, leaf) }
  })

  finds.paint_things(pen, game.river, game.mystery, flotsam, inking, camera)
  bridge.paint(pen, game.river.current, camera)
  glass.paint_rim(pen, camera)
  hooks.paint_snagged(pen, game.river, game.logbook, camera)
  finds.paint_names(pen, game.river, game.mystery, inking, camera)
  if hint_ring.shown is some(hint) { aids.paint_hint(pen, hint, game.river) }

  // On a small screen, pins may hem the boot's eddy in. The pole then passes behind one.
  is_flying = inking.of_boot(game.river, game.mystery) > 0.0
  if is_flying { finds.paint_pole(pen, @flag) }
  paint_marks(pen, game.river, game.logbook, inking, camera)
  if animations.splash is some(splash) { hooks.paint_cast(pen, splash, camera) }
  if is_flying { finds.paint_cloth(pen, @flag, game.mystery) }
}
