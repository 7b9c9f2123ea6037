// The paper map, in ink and thin washes. It says nothing about the current.
import browser
import math { tau }
import ../river/current { Current, Rock }
import ../river/point { Point }
import ../river/reach
import ../search/camera { Camera, map_half_height }
import ../search/traits { reaches }
import ./drawing {
  Pen, add_line, cast_shadow, circle, ellipse, fill, ink, letter, paper, polygon, rectangle, stroke,
}
import ./scenery { Scenery, Stone }

pub fn paint(pen: Pen, current: Current, scenery: Scenery, camera: Camera) {
  pen.save()
  pen.clip(sheet(current), :nonzero)
  fill(pen, sheet(current), "#e9dfbd")
  paint_water(pen, scenery)
  stroke(pen, graticule(current), "rgb(74 59 42 / 0.1)", 1.0)
  paint_reach_lines(pen, current)
  stroke(pen, scenery.tufts, "#9a9868", 1.1)
  for rock in current.rocks { paint_rock(pen, rock) }
  for stone in scenery.stones { paint_stone(pen, stone) }
  for tree in scenery.trees {
    if not camera.has_on_screen(tree.at, 2.0 * tree.radius) { continue }
    cast_shadow(pen, tree.crown, 4.0, color: "rgb(74 59 42 / 0.16)")
    fill(pen, tree.crown, "hsl({tree.hue * 0.5 + 22.0} 28% 74%)")
    fill(pen, tree.sunlit, "hsl({tree.hue * 0.5 + 16.0} 36% 81%)")
    stroke(pen, tree.crown, "#7b7350", 1.1)
  }

  pen.restore()
  stroke(pen, sheet(current), ink, 1.5)
  stroke(pen, sheet(current, margin: 10.0), ink, 4.0)
  paint_reach_names(pen, current)
  paint_compass(pen, Point(140.0, map_half_height - 130.0))
}

fn sheet(current: Current, margin: F64 = 0.0) -> Path2D {
  rectangle(-margin, -map_half_height - margin, current.length + margin, map_half_height + margin)
}

fn graticule(current: Current) -> Path2D {
  path = Path2D()
  for x in 0..current.length.to_int_clamped() by 130 {
    add_line(path, [Point(F64(x), -map_half_height), Point(F64(x), map_half_height)])
  }

  for y in -650..=650 by 130 {
    add_line(path, [Point(0.0, F64(y)), Point(current.length, F64(y))])
  }

  path
}

// The lines between the reaches are the sides of the middle one.
fn paint_reach_lines(pen: Pen, current: Current) {
  (left, right) = (reach.start_x(current, 1), reach.start_x(current, 2))
  pen.set_line_dash([16.0, 7.0, 1.0, 7.0])
  stroke(pen, rectangle(left, -map_half_height, right, map_half_height), "#9b937a", 1.5)
  pen.set_line_dash(List<F64>())
}

fn paint_reach_names(pen: Pen, current: Current) {
  for i, named in reaches {
    at = Point(reach.middle_x(current, i), map_half_height + 62.0)
    letter(pen, named.label, at, "small-caps {24.0 + current.length / 100.0}px")
  }
}

// Engravers showed water by lines that echo the shore, and fade as they leave it.
fn paint_water(pen: Pen, scenery: Scenery) {
  fill(pen, scenery.depths[0], "#d3dfd3")
  fill(pen, scenery.depths[3], "#dce4d6")
  fill(pen, scenery.depths[6], "#e4e9d9")
  for depth in 1..8 {
    stroke(pen, scenery.depths[depth], "rgb(62 104 110 / {0.5 - F64(depth) * 0.06})", 0.9)
  }

  stroke(pen, scenery.depths[0], ink, 2.0)
}

fn paint_rock(pen: Pen, rock: Rock) {
  stroke(pen, ellipse(rock.shape, margin: 6.0), "rgb(62 104 110 / 0.4)", 0.9)
  stroke(pen, ellipse(rock.shape, margin: 14.0), "rgb(62 104 110 / 0.2)", 0.9)
  fill(pen, ellipse(rock.shape), if rock.is_pier { "#e6dabc" } else { "#a39370" })
  stroke(pen, ellipse(rock.shape), ink, 1.6)
  if rock.is_pier { stroke(pen, ellipse(rock.shape, margin: -11.0), ink, 0.8) }
}

fn paint_stone(pen: Pen, stone: Stone) {
  for height, ledge in stone.ledges {
    fill(pen, ledge, "hsl(42 30% {72 + height * 5}%)")
    stroke(pen, ledge, "#7d6c52", 0.8)
  }
}

fn paint_compass(pen: Pen, center: Point) {
  fill(pen, circle(center, 88.0), paper)
  stroke(pen, circle(center, 88.0), ink, 1.5)
  stroke(pen, circle(center, 44.0), ink, 0.8)
  for eighth in [1, 3, 5, 7, 0, 2, 4, 6] {
    way = Point.toward(tau * F64(eighth) / 8.0)
    tip = center + way * (if eighth % 2 == 0 { 58.0 } else { 38.0 })
    for (side, color) in [(1.0, ink), (-1.0, paper)] {
      blade = polygon([center, center + (way + way.turned() * side) * 9.0, tip])
      fill(pen, blade, color)
      stroke(pen, blade, ink, 0.8)
    }
  }

  letter(pen, "N", center - Point(0.0, 71.0), "bold 22px")
}
