// The searcher's glass, through which the map is seen as the living river.
import browser
import math { tau }
import ../river/current { Current, Rock }
import ../river/oval { Oval }
import ../river/point { Point }
import ../search/camera { Camera }
import ../search/foam { Foam }
import ./drawing { Pen, add_line, cast_shadow, circle, ellipse, fill, line, stroke }
import ./scenery { Scenery, Stone }

// Draws only inside the glass.
pub fn within(pen: Pen, camera: Camera, draw: fn()) {
  pen.save()
  pen.clip(circle(camera.center, camera.open_radius()), :nonzero)
  draw()
  pen.restore()
}

pub fn paint_land(pen: Pen, current: Current, scenery: Scenery, camera: Camera) {
  fill(pen, circle(camera.center, camera.open_radius()), "#7fa254")
  stroke(pen, scenery.depths[0], "#6d9149", 70.0)
  stroke(pen, scenery.tufts, "#587c3c", 1.6)
  stroke(pen, scenery.depths[0], "#cdbd8c", 20.0)
  for depth, outline in scenery.depths {
    deep = (F64(depth) / F64(scenery.depths.size - 1)).pow(0.65)
    fill(pen, outline, "hsl({158.0 + 34.0 * deep} {27.0 + 40.0 * deep}% {42.0 - 20.0 * deep}%)")
  }

  fill(pen, scenery.riverbed, "rgb(130 200 180 / 0.045)")
  fill(pen, scenery.pebbles, "rgb(214 208 160 / 0.17)")
  stroke(pen, scenery.depths[0], "rgb(240 250 235 / 0.6)", 1.5)
  for rock in current.rocks { paint_footing(pen, rock) }
  for stone in scenery.stones {
    if camera.has_in_glass(stone.at, margin: 80.0) { paint_stone(pen, stone) }
  }

  for tree in scenery.trees {
    if not camera.has_in_glass(tree.at, margin: 2.0 * tree.radius) { continue }
    cast_shadow(pen, tree.crown, 9.0)
    fill(pen, tree.crown, "hsl({tree.hue + 12.0} 38% 30%)")
    fill(pen, tree.sunlit, "hsl({tree.hue} 40% 39%)")
  }
}

fn paint_footing(pen: Pen, rock: Rock) {
  for ring in 1..=6 {
    fill(pen, ellipse(rock.shape, margin: F64(ring * ring)), "rgb(96 170 150 / 0.07)")
  }

  cast_shadow(pen, ellipse(rock.shape), 6.0)
  stroke(pen, ellipse(rock.shape), "rgb(240 250 235 / 0.6)", 3.0)
  fill(pen, ellipse(rock.shape), "#46523f")
  if rock.is_pier { paint_masonry(pen, rock.shape) }
}

fn paint_masonry(pen: Pen, shape: Oval) {
  fill(pen, ellipse(shape, margin: -2.5), "#a3977e")
  for joint in 0..22 {
    stroke(pen, line([shape.center, shape.edge(tau * F64(joint) / 22.0)]), "#5f5a48", 1.0)
  }

  fill(pen, ellipse(shape, margin: -11.0), "#c4b89c")
}

fn paint_stone(pen: Pen, stone: Stone) {
  for height, ledge in stone.ledges {
    cast_shadow(pen, ledge, F64(height) * 1.5, color: "rgb(30 34 30 / 0.3)")
    fill(pen, ledge, "hsl({70 - height * 10} 9% {42 + height * 9}%)")
  }
}

// Specks are drawn in a few batches of equal brightness, which is far quicker than one at a time.
pub fn paint_foam(pen: Pen, foam: Foam, camera: Camera) {
  shades = 5
  batches = List.filled_by(shades, _ => (Path2D(), Path2D(), Path2D()))
  for speck in foam.specks {
    head = speck.body.at
    if not camera.has_in_glass(head) and not camera.has_in_glass(speck.tail[0]) { continue }
    (tails, necks, heads) =
      batches[(speck.brightness() * F64(shades)).to_int_clamped(0, shades - 1)]
    neck = max(speck.tail.size - 6, 0)
    add_line(tails, speck.tail[..neck + 1])
    add_line(necks, speck.tail[neck..])
    necks.line_to(head.x, head.y)
    add_line(heads, [head, head + 0.05])
  }

  width = 1.0 / camera.scale.sqrt()
  for shade, (tails, necks, heads) in batches {
    opacity = (F64(shade) + 0.6) / F64(shades)
    stroke(pen, tails, "rgb(170 228 228 / {0.22 * opacity})", width)
    stroke(pen, necks, "rgb(205 242 238 / {0.42 * opacity})", 1.3 * width)
    stroke(pen, heads, "rgb(250 255 250 / {0.85 * opacity})", 2.2 * width)
  }
}

// A brass ring, and the cross at which the keyboard marks.
pub fn paint_rim(pen: Pen, camera: Camera) {
  if camera.opening == 0.0 { return }
  Point { x, y } = camera.center
  radius = camera.open_radius()
  width = radius * 0.04
  gloom = pen.create_radial_gradient(x, y, radius * 0.8, x, y, radius * 1.14)
  gloom.add_color_stop(0, "rgb(4 24 28 / 0)")
  gloom.add_color_stop(0.62, "rgb(20 24 20 / 0.34)")
  gloom.add_color_stop(0.82, "rgb(60 40 10 / 0.08)")
  gloom.add_color_stop(1, "rgb(60 40 10 / 0)")
  pen.stroke_style = gloom
  pen.line_width = radius * 0.34
  pen.stroke(circle(camera.center, radius * 0.97))

  ring = circle(camera.center, radius + width / 2.0)
  stroke(pen, ring, "#57401a", width * 1.3)
  brass = pen.create_linear_gradient(x - radius, y - radius, x + radius, y + radius)
  for stop, color in ["#c79b45", "#fbeab0", "#b98a35", "#e3c170", "#86601f", "#b98a35"] {
    brass.add_color_stop(F64(stop) / 5.0, color)
  }

  pen.stroke_style = brass
  pen.line_width = width
  pen.stroke(ring)
  stroke(pen, spokes(camera.center, 72, radius, radius + width * 0.45), "#57401a", width * 0.08)
  cross = spokes(camera.center, 4, radius * 0.014, radius * 0.034)
  stroke(pen, cross, "rgb(251 226 150 / 0.85)", width * 0.14)
}

fn spokes(center: Point, count: Int, from: F64, to: F64) -> Path2D {
  path = Path2D()
  for i in 0..count {
    way = Point.toward(tau * F64(i) / F64(count))
    add_line(path, [center + way * from, center + way * to])
  }

  path
}
