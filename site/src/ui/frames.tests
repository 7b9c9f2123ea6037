import test_tabs { TestColor, wait }
import ../river/river { Choice, generate }
import ../searcher { arrive, first_divide, first_whirl, pier_nose }

with test_tabs

const bare_water = TestColor { r: 228, g: 233, b: 217, a: 255 }

fn is_red(color: TestColor) -> Bool { color.r > 150 and color.g < 90 and color.b < 70 }

fn is_gold(color: TestColor) -> Bool { color.r > 220 and color.g > 190 and color.b < 130 }

// Where the water at `x` has the same level as at `source`. This doesn't use the tracer.
fn border_at(x: F64, source: Point) -> Point {
  current = generate(Choice {}).current
  places = List.filled_by(600, y => Point(x + 0.5, F64(y) - 299.5))
  level = current.level(source).value
  places.min_by(place => (current.level(place).value - level).abs()) else source
}

test "a dividing point draws its own borders and no others, on the paper and in the glass" {
  her = arrive()
  (on_paper, in_glass) = (border_at(100.0, first_divide), border_at(760.0, first_divide))
  expect not is_red(her.color_of("#land", on_paper))
  expect not is_gold(her.color_of("#land", in_glass))
  her.click(first_divide)
  wait(5s)
  expect is_red(her.color_of("#land", on_paper)) and is_gold(her.color_of("#land", in_glass))
  expect is_red(her.color_of("#water", first_divide + Point(6.0, 0.0)))
  expect not is_red(her.color_of("#land", border_at(100.0, pier_nose)))
  her.click(pier_nose)
  wait(5s)
  expect is_red(her.color_of("#land", border_at(100.0, pier_nose)))
}

test "an eddy is colored in once its whirl and its rim are both marked" {
  var her = arrive()
  her.click(first_whirl)
  her.drag_to(Point(960.0, -160.0))
  wait(3s)
  expect her.color_of("#land", first_whirl) == bare_water
  her.mark(first_divide)
  her.drag_to(Point(960.0, -160.0))
  wait(3s)
  expect her.color_of("#land", first_whirl).b < 170
  expect her.color_of("#land", Point(582.0, 100.0)) == bare_water
}
