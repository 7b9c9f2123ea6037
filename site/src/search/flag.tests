import ../river/river { Choice, generate }

// The map's share of a desktop window, and of a phone that's upright or on its side.
const stages = [Point(920.0, 800.0), Point(390.0, 544.0), Point(429.0, 360.0)]

fn whole_map(made: River, size: Point) -> Camera {
  wide = Camera { center: Point(made.current.length / 2.0, 0.0), size }
  Camera { ..wide, scale: wide.farthest_scale(made.current.length) }
}

// The two views that the page goes to by itself: the whole map, and the boot from close by.
fn views_of(made: River, size: Point) -> List<Camera> {
  whole = whole_map(made, size)
  center = made.eddies[Mystery(made).hiding_place].center
  [whole, Camera { center, size, scale: whole.working_scale() }]
}

// The sizes in this file are read off the painting, and it uses the whole of each rim, not discs.
fn pin_size(camera: Camera) -> F64 { 11.75 / camera.scale.pow(0.7) }

fn gap_to(eddy: Eddy, place: Point) -> F64 {
  eddy.rim.points.map(point => point.distance_to(place)).min() else panic("no rim")
}

fn Flag.gap_to(self, place: Point) -> F64 {
  offset = (place - @center) / @size
  Point(max(offset.x.abs() - 79.0, 0.0), max(offset.y.abs() - 27.0, 0.0)).length() * @size
}

fn expect_good_cloth(made: River, camera: Camera) {
  flag = place_flag(made, Mystery(made), camera)
  expect made.points.all(point => flag.gap_to(point.at) >= pin_size(camera))
  for eddy in made.eddies {
    expect eddy.rim.points.all(at => flag.gap_to(at) > 0.0) and not eddy.rim.encloses(flag.center)
  }

  // Its larger words are at least 13 pixels high, and all of it is on the screen.
  pixels = flag.size * camera.scale
  offset = camera.pixel_of(flag.center) - camera.size / 2.0
  expect 17.0 * pixels >= 13.0
  expect offset.x.abs() + 78.0 * pixels <= camera.size.x / 2.0
  expect offset.y.abs() + 26.0 * pixels <= camera.size.y / 2.0

  // The tip touches the boot's eddy, or the pin that has outgrown it, and no other eddy is nearer.
  home = made.eddies[Mystery(made).hiding_place]
  expect gap_to(home, flag.tip) < 1.0 or home.center.distance_to(flag.tip) < 2.0 * pin_size(camera)
  expect made.eddies.min_by(eddy => gap_to(eddy, flag.tip))?.whirl == home.whirl
  expect (flag.tip - flag.center).dot(home.center - flag.tip) > 0.0
}

fn expect_clear_pole(made: River, camera: Camera) {
  flag = place_flag(made, Mystery(made), camera)
  for step in 1..=100 {
    at = flag.tip + (flag.center - flag.tip) * (F64(step) / 100.0)
    expect made.points.all(point => point.at.distance_to(at) >= pin_size(camera))
    expect not made.eddies.any(eddy => eddy.rim.encloses(at))
  }
}

test "on crowded rivers, neither the flag nor its pole hides a pin or an eddy" {
  set_time_limit(120s)
  (number, length) = each((152, river.Length.medium), (4242, :long), (1, :long), (8, :long))
  made = generate(Choice { number, length })
  for camera in stages[..2].flat_map(size => views_of(made, size)) {
    expect_good_cloth(made, camera)
    expect_clear_pole(made, camera)
  }
}

test "on any river, the flag can be read, hides no pin or eddy, and points to the boot's" (
  choice: Choice,
) {
  set_time_limit(120s)
  made = generate(choice)
  for camera in stages.flat_map(size => views_of(made, size)) { expect_good_cloth(made, camera) }
}

// The boot may be up while hooks are still snagged.
test "where there's room, the flag keeps off the hooks too" {
  made = generate(Choice { number: each(1..=20) })
  camera = whole_map(made, stages[0])
  flag = place_flag(made, Mystery(made), camera)
  expect made.current.rocks.all(rock => flag.gap_to(snag_on(rock)) > 15.0 * camera.symbol_size())
}
