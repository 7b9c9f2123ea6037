const start = Camera { center: Point { x: 1000.0 } }

test "a pinch keeps the same water under the fingers" {
  var camera = start
  camera.follow(Motion { x: 560.0, y: 380.0, dx: 10.0, dy: -20.0, scale: 2.0 }, 2000.0)
  expect camera.scale == 2.0 and camera.pixel_of(Point(1100.0, 0.0)) == Point(560.0, 380.0)
}

test "no gestures lose the map, or show the whole current" (moves: List<(i16, i16, u8)>) {
  var camera = start
  for (dx, dy, zoom) in moves {
    camera.follow(
      Motion { x: 0.0, y: 0.0, dx: F64(dx), dy: F64(dy), scale: F64(zoom) / 9.0 },
      2000.0,
    )
    expect 0.0 <= camera.center.x <= 2000.0 and camera.center.y.abs() < map_half_height
    expect 0.42 < camera.scale <= 3.0
    expect camera.glass_radius() <= 290.0 and camera.glass_radius() * camera.scale < 400.0
  }
}

test "a glide arrives within two seconds" {
  var camera = start
  goal = Camera { center: Point(100.0, 300.0), scale: 2.0 }
  expect not camera.glide(goal, 0.02)
  for _ in 0..98 { _ = camera.glide(goal, 0.02) }
  expect camera.glide(goal, 0.02) and camera == goal
}
