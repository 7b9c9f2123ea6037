// The lost things, and the names of their eddies.
import browser
import ../river/eddy { Eddy }
import ../river/point { Point }
import ../river/river { River }
import ../search/camera { Camera }
import ../search/flotsam { Flotsam }
import ../search/inking { Inking }
import ../search/mystery { Mystery }
import ../search/things { Thing, details, outline }
import ./drawing { Pen, circle, fill, ink, letter, line, paper, polygon, red_ink, stroke }
import ./glass

// A thing is a shadow under the glass until its eddy is charted. The boot lies too deep even for
// that, until the whole map is finished.
pub fn paint_things(
  pen: Pen,
  river: River,
  mystery: Mystery,
  flotsam: Flotsam,
  inking: Inking,
  camera: Camera,
) {
  for i, haunt in mystery.haunts {
    at = flotsam.things[i].at
    risen = min(inking.of_eddy(river.eddies[i]) * 4.0, 1.0)
    if risen < 1.0 {
      glass.within(pen, camera, () => paint_shadow(pen, haunt.thing, at))
    }

    paint_thing(pen, haunt.thing, at, risen)
  }

  risen = min(inking.of_river(river) * 2.0, 1.0)
  for radius in [20.0, 24.0, 30.0] {
    fill(pen, circle(flotsam.boot.at, radius), "rgb(255 226 130 / {0.25 * risen})")
  }

  paint_thing(pen, :boot, flotsam.boot.at, risen)
}

fn paint_shadow(pen: Pen, thing: Thing, at: Point) {
  afloat(pen, at, () => fill(pen, Path2D(outline(thing)), "rgb(3 22 30 / 0.4)"))
}

fn paint_thing(pen: Pen, thing: Thing, at: Point, opacity: F64) {
  afloat(pen, at, () => {
    pen.global_alpha = opacity
    drawn = Path2D(outline(thing) + details(thing))
    stroke(pen, drawn, paper, 3.6)
    fill(pen, Path2D(outline(thing)), thing.color)
    stroke(pen, drawn, ink, 1.3)
  })
}

// Draws about the origin, with a tilt that rocks as the thing moves.
fn afloat(pen: Pen, at: Point, draw: fn()) {
  pen.save()
  pen.translate(at.x, at.y)
  pen.rotate(0.35 * ((at.x + at.y) / 40.0).sin())
  draw()
  pen.restore()
}

pub fn paint_names(pen: Pen, river: River, mystery: Mystery, inking: Inking, camera: Camera) {
  for i, eddy in river.eddies {
    // The flag has the name of the boot's eddy.
    if i == mystery.hiding_place and inking.of_river(river) > 0.0 { continue }
    beside_eddy(pen, river, eddy, inking, camera, side => {
      paint_label(pen, mystery.haunts[i].name, Point(0.0, 16.0 * side))
    })
  }
}

// Says which eddy holds the boot, once the map is finished.
pub fn paint_answer(pen: Pen, river: River, mystery: Mystery, inking: Inking, camera: Camera) {
  if inking.of_river(river) > 0.0 {
    beside_eddy(pen, river, river.eddies[mystery.hiding_place], inking, camera, side => {
      paint_flag(pen, mystery.haunts[mystery.hiding_place].name, side)
    })
  }
}

// Draws about a point of the rim, on the side that's away from the numbered corners. `draw` is
// given -1 for the north side, and 1 for the south.
fn beside_eddy(pen: Pen, river: River, eddy: Eddy, inking: Inking, camera: Camera, draw: fn(F64)) {
  side = if river.points[eddy.corners[0]].at.y < eddy.center.y { 1.0 } else { -1.0 }
  edge = eddy.rim.points.max_by(point => point.y * side) else panic("an eddy has no rim")
  size = 1.0 / camera.scale.pow(0.7)
  pen.save()
  pen.translate(edge.x, edge.y)
  pen.scale(size, size)
  pen.global_alpha = min(inking.of_point(eddy.whirl) * 6.0, 1.0)
  draw(side)
  pen.restore()
}

fn paint_label(pen: Pen, name: Str, at: Point) {
  half = Point(F64(name.char_count()) * 3.4, 0.0)
  stroke(pen, line([at - half, at + half]), "rgb(251 246 231 / 0.88)", 20.0)
  letter(pen, name, at, "italic 15px")
}

fn paint_flag(pen: Pen, name: Str, side: F64) {
  corners = [(0, 2), (9, 14), (78, 14), (78, 66), (-78, 66), (-78, 14), (-9, 14)]
  flag = polygon(corners.map(((x, y)) => Point(F64(x), F64(y) * side)))
  fill(pen, flag, red_ink)
  stroke(pen, flag, paper, 1.5)
  letter(pen, "The boot is here", Point(0.0, 40.0 * side - 9.0), "bold 17px", color: paper)
  letter(pen, name, Point(0.0, 40.0 * side + 11.0), "italic 15px", color: paper)
}
