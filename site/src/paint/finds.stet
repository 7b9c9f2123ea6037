// The lost things, and the names of their eddies.
import browser
import ../river/point { Point }
import ../river/river { River }
import ../search/camera { Camera }
import ../search/flag as flags { Flag, arrow_half_width, half_cloth }
import ../search/flotsam { Flotsam }
import ../search/inking { Inking }
import ../search/labels { name_center, name_half_width, name_height }
import ../search/mystery { Mystery }
import ../search/things { Thing, details, outline }
import ./drawing {
  Pen, circle, enlarged, fill, ink, letter, line, paper, polygon, rectangle, red_ink, stroke,
}
import ./glass

// A thing is a shadow under the glass until its eddy is charted. The boot lies too deep even for
// that, until it's hooked or the whole map is finished.
pub fn paint_things(
  pen: Pen,
  river: River,
  mystery: Mystery,
  flotsam: Flotsam,
  inking: Inking,
  camera: Camera,
) {
  for i, haunt in mystery.haunts {
    at = flotsam.things[i].at
    risen = min(inking.of_eddy(river.eddies[i]) * 4.0, 1.0)
    if risen < 1.0 {
      glass.within(pen, camera, () => paint_shadow(pen, haunt.thing, at))
    }

    paint_thing(pen, haunt.thing, at, risen)
  }

  risen = inking.of_boot(river, mystery)
  for radius in [20.0, 24.0, 30.0] {
    fill(pen, circle(flotsam.boot.at, radius), "rgb(255 226 130 / {0.25 * risen})")
  }

  paint_thing(pen, :boot, flotsam.boot.at, risen)
}

fn paint_shadow(pen: Pen, thing: Thing, at: Point) {
  afloat(pen, at, () => fill(pen, Path2D(outline(thing)), "rgb(3 22 30 / 0.4)"))
}

fn paint_thing(pen: Pen, thing: Thing, at: Point, opacity: F64) {
  afloat(pen, at, () => {
    pen.global_alpha = opacity
    drawn = Path2D(outline(thing) + details(thing))
    stroke(pen, drawn, paper, 3.6)
    fill(pen, Path2D(outline(thing)), thing.color)
    stroke(pen, drawn, ink, 1.3)
  })
}

// Draws about the origin, with a tilt that rocks as the thing moves.
fn afloat(pen: Pen, at: Point, draw: fn()) {
  pen.save()
  pen.translate(at.x, at.y)
  pen.rotate(0.35 * ((at.x + at.y) / 40.0).sin())
  draw()
  pen.restore()
}

pub fn paint_names(pen: Pen, river: River, mystery: Mystery, inking: Inking, camera: Camera) {
  for i, eddy in river.eddies {
    // The flag has the name of the boot's eddy.
    if i == mystery.hiding_place and inking.of_boot(river, mystery) > 0.0 { continue }
    name = mystery.haunts[i].name
    half = Point(name_half_width(name), 0.0)
    enlarged(pen, name_center(river, eddy, camera), camera.symbol_size(), () => {
      pen.global_alpha = min(inking.of_point(eddy.whirl) * 6.0, 1.0)
      stroke(pen, line([Point {} - half, half]), "rgb(251 246 231 / 0.88)", name_height)
      letter(pen, name, Point {}, "italic 15px")
    })
  }
}

// Points from the flag to the boot's eddy.
pub fn paint_pole(pen: Pen, flag: Flag) {
  tip = (flag.tip - flag.center) / flag.size
  way = tip / tip.length()
  (neck, barb) = (tip - way * 10.0, way.turned() * arrow_half_width)
  arrowhead = polygon([tip, neck + barb, neck - barb])
  enlarged(pen, flag.center, flag.size, () => {
    stroke(pen, line([Point {}, neck]), paper, 5.0)
    stroke(pen, arrowhead, paper, 2.4)
    stroke(pen, line([Point {}, neck]), red_ink, 2.6)
    fill(pen, arrowhead, red_ink)
  })
}

pub fn paint_cloth(pen: Pen, flag: Flag, mystery: Mystery) {
  name = mystery.boots_haunt().name
  cloth = rectangle(-half_cloth.x, -half_cloth.y, half_cloth.x, half_cloth.y)
  enlarged(pen, flag.center, flag.size, () => {
    fill(pen, cloth, red_ink)
    stroke(pen, cloth, paper, 1.5)
    letter(pen, "The boot is here", Point(0.0, -9.0), "bold 17px", color: paper)
    letter(pen, name, Point(0.0, 11.0), "italic 15px", color: paper)
  })
}
