// What the searcher has added to the map: borders, eddies and the marks themselves.
import browser
import ../river/border { Border }
import ../river/eddy { Eddy }
import ../river/line as lines { Line }
import ../river/point { Point }
import ../river/river { River }
import ../river/streamlines
import ../search/camera { Camera }
import ../search/inking { Inking }
import ../search/labels { divide_pin_radius, pin_edging, whirl_pin_radius }
import ../search/logbook { Logbook }
import ./drawing { Pen, add_line, circle, fill, ink, letter, line, paper, polygon, red_ink, stroke }

// The same survey is drawn in ink on the paper, and in light in the glass.
pub table Medium | border: Str | wash: F64 | lightness: Int {
  on_paper       | red_ink     | 0.62      | 34
  in_glass       | "#fbd66e"   | 0.22      | 78
}

// Neighboring eddies get colors that are far apart.
pub fn hue_of(eddy_index: Int) -> Int { (40 + eddy_index * 151) % 360 }

pub data Survey { circuits: List<Path2D>, streams: Path2D }

pub fn Survey.new(river: River) -> Survey {
  Survey {
    circuits: river.eddies.map(eddy => path_of(streamlines.around(river.current, eddy))),
    streams: path_of(streamlines.down_the_river(river.current)),
  }
}

fn path_of(traced: [Line]) -> Path2D {
  path = Path2D()
  for each in traced { add_line(path, each.points) }
  path
}

pub fn Survey.paint(self, pen: Pen, river: River, inking: Inking, camera: Camera, medium: Medium) {
  nib = 1.0 / camera.scale.sqrt()
  finish = inking.of_river(river)
  if medium == :on_paper and finish > 0.0 {
    stroke(pen, @streams, "rgb(40 104 122 / {0.5 * finish})", nib)
  }

  for index, eddy in river.eddies {
    hue = hue_of(index)
    wash = min(inking.of_eddy(eddy) * 3.0, 1.0) * medium.wash
    if wash > 0.0 {
      fill(pen, polygon(eddy.rim.points), "hsl({hue} 52% 68% / {wash})")
    }

    opacity = min(inking.of_point(eddy.whirl) * 4.0, 1.0) * 0.5
    stroke(pen, @circuits[index], "hsl({hue} 55% {medium.lightness}% / {opacity})", 1.2 * nib)
  }

  for id, borders in river.borders {
    progress = inking.of_point(id)
    if progress == 0.0 { continue }
    for border in borders {
      stroke(pen, border_path(border, progress, nib), medium.border, 2.2 * nib)
    }
  }
}

// The ink starts at a few times the water's speed, and then races to the end of the line.
fn border_path(border: Border, progress: F64, nib: F64) -> Path2D {
  points = border.line.points
  reached = (700.0 * progress + F64(points.size) * progress.powi(3)).to_int_clamped(0, points.size)
  path = line(points[..reached])

  // A border between two points is traced from both, and its arrows should only be drawn once.
  is_traced_twice = not border.is_outgoing and points[points.size - 1].x > 0.0
  if is_traced_twice { return path }
  for step in 95..reached by 260 {
    stride = points[step] - points[step - 1]
    back = stride * (nib / stride.length()) * (if border.is_outgoing { -7.0 } else { 7.0 })
    tip = points[step]
    add_line(path, [tip + back + back.turned() * 0.6, tip, tip + back - back.turned() * 0.6])
  }

  path
}

// Dividing points are numbered as they are in the notebook.
pub fn paint_marks(pen: Pen, river: River, logbook: Logbook, inking: Inking, camera: Camera) {
  for position, id in logbook.entries_of(river, :divide) {
    pin(pen, river.points[id].at, inking.of_point(id), camera, () => {
      fill(pen, circle(Point {}, divide_pin_radius), red_ink)
      stroke(pen, circle(Point {}, divide_pin_radius), paper, pin_edging)
      letter(pen, "{position + 1}", Point(0.0, 0.5), "bold 12px", color: paper)
    })
  }

  for index, eddy in river.eddies {
    if not logbook.has(eddy.whirl) { continue }
    pin(pen, eddy.center, inking.of_point(eddy.whirl), camera, () => paint_whirl(pen, eddy, index))
  }
}

// Draws a symbol about the origin, which pops up with a ripple, and stays legible at any zoom.
fn pin(pen: Pen, at: Point, progress: F64, camera: Camera, draw: fn()) {
  pen.save()
  pen.translate(at.x, at.y)
  ripple = progress * 4.0
  if ripple < 1.0 {
    stroke(pen, circle(Point {}, 70.0 * ripple.sqrt()), "rgb(251 214 110 / {1.0 - ripple})", 3.0)
  }

  size = min(progress * 20.0, 1.0) * camera.symbol_size()
  pen.scale(size, size)
  draw()
  pen.restore()
}

fn paint_whirl(pen: Pen, eddy: Eddy, index: Int) {
  spin = if eddy.is_clockwise { 1.0 } else { -1.0 }
  spiral = List.filled_by(40, i => Point.toward(spin * F64(i) * 0.32) * (F64(i) * 0.19))
  fill(pen, circle(Point {}, whirl_pin_radius), "hsl({hue_of(index)} 66% 76%)")
  stroke(pen, circle(Point {}, whirl_pin_radius), paper, pin_edging)
  stroke(pen, line(spiral), ink, 1.3)
}
