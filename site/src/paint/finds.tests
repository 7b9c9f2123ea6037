import test_tabs { TestColor, css, wait }
import ../river/river { Choice, generate }
import ../searcher { arrive }

with test_tabs

const flag_red = TestColor { r: 168, g: 56, b: 32, a: 255 }

// Opens a finished map, and looks along the bare cloth above and below the flag's words.
fn expect_clear_flag(choice: Choice, window: (Int, Int)) {
  made = generate(choice)
  title = "{choice.number}-{choice.length.name}"
  entries = List.filled_by(made.points.size, id => "{id}").join(",")
  her = arrive(address: "/?river={choice.number}&length={choice.length.name}")
  her.tab.resize(window.0, window.1)
  her.tab.store(:unsent, "logbooks", "\{\"{title}\":\{\"entries\":[{entries}]}}")
  her.tab.reload()
  wait(4s)

  box = her.tab.bounding_box("The river")
  wide = Camera {
    center: Point(made.current.length / 2.0, 0.0),
    size: Point(box.width, box.height),
  }

  camera = Camera { ..wide, scale: wide.farthest_scale(made.current.length) }
  home = made.eddies[Mystery(made).hiding_place]
  side = if made.points[home.corners[0]].at.y < home.center.y { 1.0 } else { -1.0 }
  tip = camera.pixel_of(home.rim.points.max_by(point => point.y * side) else panic("no rim"))
  for row in [19.0, 62.0] {
    for column in -66..=66 by 2 {
      pixel = tip + Point(F64(column), row * side) * camera.scale.pow(0.3)
      expect her.tab.color_at(css("#water"), pixel.x, pixel.y) == flag_red
    }
  }
}

test "on a phone, the boot's flag isn't hidden under other eddies' names and marks" {
  set_time_limit(120s)
  expect_clear_flag(Choice { length: :long }, (390, 800))
}

test "nothing is painted over the boot's flag, on any length of river or size of window" {
  set_time_limit(120s)
  choice = Choice { number: 2, length: each(:short, :medium, :long) }
  expect_clear_flag(choice, each((390, 800), (1280, 800)))
}
