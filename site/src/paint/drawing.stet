// Small helpers for drawing on a canvas.
import browser
import math { tau }
import ../river/oval { Oval }
import ../river/point { Point }
import ../search/camera { Camera }

pub type Pen = CanvasRenderingContext2D

pub const paper = "#f3ead3"
pub const ink = "#4a3b2a"

pub const red_ink = "#a83820"

pub const serif =
  `"Iowan Old Style", "Palatino Linotype", Palatino, Georgia, "Times New Roman", serif`

// Wipes the canvas, and sets the pen to draw in the river's units.
pub fn begin_picture(pen: Pen, camera: Camera) {
  density = min(window.device_pixel_ratio, 2.0)
  width = (camera.size.x * density).round().to_int_clamped(1, 16_000)
  height = (camera.size.y * density).round().to_int_clamped(1, 16_000)
  canvas = pen.canvas
  if canvas.width != width { canvas.width = width }
  if canvas.height != height { canvas.height = height }
  pen.reset_transform()
  pen.clear_rect(0, 0, width, height)
  origin = camera.pixel_of(Point {}) * density
  pen.set_transform(camera.scale * density, 0, 0, camera.scale * density, origin.x, origin.y)
  pen.line_cap = :round
  pen.line_join = :round
}

// Draws about the origin, which is put at a place on the river.
pub fn enlarged(pen: Pen, at: Point, size: F64, draw: fn()) {
  pen.save()
  pen.translate(at.x, at.y)
  pen.scale(size, size)
  draw()
  pen.restore()
}

pub fn fill(pen: Pen, path: Path2D, color: Str) {
  pen.fill_style = color
  pen.fill(path, :nonzero)
}

pub fn stroke(pen: Pen, path: Path2D, color: Str, width: F64) {
  pen.stroke_style = color
  pen.line_width = width
  pen.stroke(path)
}

// The sun is in the northwest, and `height` is how far the shadow falls.
pub fn cast_shadow(pen: Pen, path: Path2D, height: F64, color: Str = "rgb(4 24 28 / 0.3)") {
  pen.save()
  pen.translate(height, height)
  fill(pen, path, color)
  pen.restore()
}

// Writes text with its middle at a point. `style` is as in CSS, such as "italic 20px".
pub fn letter(pen: Pen, text: Str, at: Point, style: Str, color: Str = ink) {
  pen.font = "{style} {serif}"
  pen.text_align = :center
  pen.text_baseline = :middle
  pen.fill_style = color
  pen.fill_text(text, at.x, at.y)
}

pub fn add_line(path: Path2D, points: [Point]) {
  for i, point in points {
    if i == 0 { path.move_to(point.x, point.y) } else { path.line_to(point.x, point.y) }
  }
}

pub fn add_oval(path: Path2D, oval: Oval) {
  start = oval.edge(0.0)
  tilt = oval.axis.y.atan2(oval.axis.x)
  path.move_to(start.x, start.y)
  path.ellipse(oval.center.x, oval.center.y, oval.along, oval.across, tilt, 0, tau)
}

pub fn line(points: [Point]) -> Path2D {
  path = Path2D()
  add_line(path, points)
  path
}

pub fn polygon(points: [Point]) -> Path2D {
  path = line(points)
  path.close_path()
  path
}

pub fn ellipse(oval: Oval, margin: F64 = 0.0) -> Path2D {
  path = Path2D()
  add_oval(path, Oval { ..oval, along: oval.along + margin, across: oval.across + margin })
  path
}

pub fn circle(center: Point, radius: F64) -> Path2D {
  ellipse(Oval { center, along: radius, across: radius })
}

pub fn rectangle(left: F64, top: F64, right: F64, bottom: F64) -> Path2D {
  path = Path2D()
  path.rect(left, top, right - left, bottom - top)
  path
}
