// Where the searcher is looking. Her glass, which shows the moving water, is in the middle.
import extra/gestures { Motion }
import ../river/point { Point }
import ../river/river { farthest_y }

// The map runs from an x of 0 to the river's length, and this far north and south.
pub const map_half_height = 780.0

pub const closest_scale = 3.0
const widest_glass = 290.0

// `scale` is in pixels for each of the river's units, and `size` is in pixels. `opening` falls from
// 1 to 0 as the glass is put away.
pub data Camera {
  center: Point,
  scale: F64 = 1.0,
  opening: F64 = 1.0,
  size: Point = Point { x: 900.0, y: 800.0 },
}

pub fn Camera.point_under(self, pixel: Point) -> Point { @center + (pixel - @size / 2.0) / @scale }

pub fn Camera.pixel_of(self, point: Point) -> Point { (point - @center) * @scale + @size / 2.0 }

// In the river's units. The glass always fits the screen, and zooming out doesn't put more in it.
pub fn Camera.glass_radius(self) -> F64 { min(widest_glass, 0.46 * min(@size.x, @size.y) / @scale) }

pub fn Camera.has_in_glass(self, point: Point, margin: F64 = 0.0) -> Bool {
  @center.distance_to(point) <= @glass_radius() + margin
}

pub fn Camera.open_radius(self) -> F64 { @glass_radius() * @opening }

pub fn Camera.shows(self, point: Point) -> Bool { @center.distance_to(point) < @open_radius() }

pub fn Camera.has_on_screen(self, point: Point, margin: F64) -> Bool {
  reach = @size / (2.0 * @scale) + margin
  (point.x - @center.x).abs() <= reach.x and (point.y - @center.y).abs() <= reach.y
}

// A scale at which the foam is easy to read, with some map around the glass.
pub fn Camera.working_scale(self) -> F64 { (min(@size.x, @size.y) / 800.0).clamp(0.8, 1.6) }

// The scale at which the whole map just fits.
pub fn Camera.farthest_scale(self, river_length: F64) -> F64 {
  min(@size.x / (river_length + 140.0), @size.y / (2.0 * map_half_height + 260.0))
}

pub fn Camera.can_zoom_out(self, river_length: F64) -> Bool {
  @scale > 1.02 * @farthest_scale(river_length)
}

// Pins and names shrink more slowly than the map does, so that they stay legible at any zoom.
pub fn Camera.symbol_size(self) -> F64 { 1.0 / @scale.pow(0.7) }

// What was under the gesture stays under it, unless that would take the glass off the map.
pub fn Camera.follow(edit self, motion: Motion, river_length: F64) {
  pixel = Point(motion.x, motion.y)
  held = @point_under(pixel - Point(motion.dx, motion.dy))
  @scale = (@scale * motion.scale).clamp(@farthest_scale(river_length), closest_scale)
  center = @center + held - @point_under(pixel)
  @center = Point(center.x.clamp(0.0, river_length), center.y.clamp(-farthest_y, farthest_y))
}

// Eases toward the goal, and returns true on arriving.
pub fn Camera.glide(edit self, goal: Camera, seconds: F64) -> Bool {
  has_arrived = @center.distance_to(goal.center) < 0.3 and @scale.is_near(goal.scale, 0.001)
  share = if has_arrived { 1.0 } else { 1.0 - (-6.0 * seconds).exp() }
  @center += (goal.center - @center) * share
  @scale += (goal.scale - @scale) * share
  has_arrived
}
