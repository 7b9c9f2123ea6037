// The bridge and its road, which are painted over whatever floats beneath them.
import browser
import ../river/current { Current }
import ../river/deck { Deck }
import ../river/point { Point }
import ../search/camera { Camera, map_half_height }
import ./glass
import ./drawing { Pen, add_line, cast_shadow, fill, ink, rectangle, stroke }

table Look | road: Str | stone: Str | joint: Str | shadow: F64 | reach: F64 {
  drawn    | "#efe3c4" | "#e0d2ae"  | "#c2b28e"  | 4.0         | map_half_height - 1.0
  living   | "#c9ae80" | "#ddd1b4"  | "#a58b60"  | 12.0        | map_half_height + 300.0
}

pub fn paint(pen: Pen, current: Current, camera: Camera) {
  paint_as(pen, current, :drawn)
  glass.within(pen, camera, () => paint_as(pen, current, :living))
}

fn paint_as(pen: Pen, current: Current, look: Look) {
  Deck { left, top, right, bottom } = Deck(current)
  road = rectangle(left + 5.0, -look.reach, right - 5.0, look.reach)
  cast_shadow(pen, rectangle(left, top, right, bottom), look.shadow, color: "rgb(4 24 28 / 0.22)")
  fill(pen, road, look.road)

  planks = Path2D(road)
  for y in top.to_int_clamped()..bottom.to_int_clamped() by 11 {
    add_line(planks, [Point(left, F64(y)), Point(right, F64(y))])
  }

  stroke(pen, planks, look.joint, 1.0)
  for x in [left, right - 7.0] {
    parapet = rectangle(x, top, x + 7.0, bottom)
    fill(pen, parapet, look.stone)
    stroke(pen, parapet, ink, 1.2)
  }
}
