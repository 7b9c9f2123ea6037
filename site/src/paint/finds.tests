import test_tabs { BoundingBox, css, wait }
import ../river/river { Choice, generate }
import ../search/flag as flags { place_flag }
import ../testing/colors { flag_red }
import ../testing/fixtures { Saved, first_points }
import ../testing/searcher { arrive }

with test_tabs

// Opens a finished map, and looks along the bare cloth above and below the flag's words.
fn expect_clear_flag(choice: Choice, window: (Int, Int)) {
  made = generate(choice)
  title = "{choice.number}-{choice.length.name}"
  her = arrive(address: "/?river={choice.number}&length={choice.length.name}")
  her.tab.resize(window.0, window.1)
  her.keep([Saved { title, entries: first_points(made.points.size) }])
  her.tab.reload()
  wait(4s)

  box = her.tab.bounding_box("The river")
  wide = Camera {
    center: Point(made.current.length / 2.0, 0.0),
    size: Point(box.width, box.height),
  }

  camera = Camera { ..wide, scale: wide.farthest_scale(made.current.length) }
  flag = place_flag(made, Mystery(made), camera)
  for row in [-21.0, 22.0] {
    for column in -66..=66 by 2 {
      pixel = camera.pixel_of(flag.center + Point(F64(column), row) * flag.size)
      expect her.tab.color_at(css("#water"), pixel.x, pixel.y) == flag_red
    }
  }

  // The arrowhead is painted, and there's no red on any whirl's pin.
  pole = flag.center - flag.tip
  arrow = camera.pixel_of(flag.tip + pole * (8.0 * flag.size / pole.length()))
  expect her.tab.color_at(css("#water"), arrow.x, arrow.y) == flag_red
  for eddy in made.eddies {
    pixel = camera.pixel_of(eddy.center)
    expect her.tab.color_at(css("#water"), pixel.x, pixel.y) != flag_red
  }

  // Nor does the status line or a button lie over it.
  corner = camera.pixel_of(flag.center - half_cloth * flag.size)
  size = half_cloth * (2.0 * flag.size * camera.scale)
  cloth = BoundingBox { x: corner.x, y: corner.y, width: size.x, height: size.y }
  expect not her.tab.bounding_boxes(css(".message, .stage button")).any(it => it.overlaps(cloth))
}

test "on a phone, the boot's flag isn't hidden under other eddies' names and marks" {
  set_time_limit(120s)
  expect_clear_flag(Choice { length: :long }, (390, 800))
}

test "nothing is painted over the boot's flag, on any length of river or size of window" {
  set_time_limit(120s)
  choice = Choice { number: 2, length: each(:short, :medium, :long) }
  expect_clear_flag(choice, each((390, 800), (1280, 800)))
}

test "the flag stands clear on two crowded rivers, in a desktop window and on a phone" {
  set_time_limit(240s)
  choice = each(Choice { number: 152, length: :medium }, Choice { number: 4242, length: :long })
  expect_clear_flag(choice, each((390, 800), (1280, 800)))
}
