import test_tabs { TestColor, wait }
import ../river/current { Current }
import ../river/river { Choice, generate }
import ../testing/colors { bare_water }
import ../testing/places { first_divide, first_whirl, pier_nose }
import ../testing/searcher { Searcher, arrive }

with test_tabs

fn is_red(color: TestColor) -> Bool { color.r > 150 and color.g < 90 and color.b < 70 }

fn is_gold(color: TestColor) -> Bool { color.r > 220 and color.g > 190 and color.b < 130 }

// Where the water at `x` has the same level as at `source`. This doesn't use the tracer.
fn border_at(x: F64, source: Point) -> Point {
  current = generate(Choice {}).current
  places = List.filled_by(600, y => Point(x + 0.5, F64(y) - 299.5))
  level = current.level(source).value
  places.min_by(place => (current.level(place).value - level).abs()) else source
}

test "a dividing point draws its own borders and no others, on the paper and in the glass" {
  set_time_limit(120s)
  her = arrive()
  (on_paper, in_glass) = (border_at(100.0, first_divide), border_at(760.0, first_divide))
  expect not is_red(her.color_of("#land", on_paper))
  expect not is_gold(her.color_of("#land", in_glass))
  her.click_place(first_divide)
  wait(5s)
  expect is_red(her.color_of("#land", on_paper)) and is_gold(her.color_of("#land", in_glass))
  expect is_red(her.color_of("#water", first_divide + Point(6.0, 0.0)))
  expect not is_red(her.color_of("#land", border_at(100.0, pier_nose)))
  her.click_place(pier_nose)
  wait(5s)
  expect is_red(her.color_of("#land", border_at(100.0, pier_nose)))
}

test "an eddy is colored in once its whirl and its rim are both marked" {
  set_time_limit(120s)
  var her = arrive()
  her.click_place(first_whirl)
  her.drag_to(Point(960.0, -160.0))
  wait(3s)
  expect her.color_of("#land", first_whirl) == bare_water
  her.mark(first_divide)
  her.drag_to(Point(960.0, -160.0))
  wait(3s)
  expect her.color_of("#land", first_whirl).b < 170
  expect her.color_of("#land", Point(582.0, 100.0)) == bare_water
}

// A speck's head is whiter and more solid than any tail.
fn has_head_at(her: Searcher, place: Point) -> Bool {
  color = her.color_of("#water", Point(place.x.floor() + 0.5, place.y.floor() + 0.5))
  color.r > 232 and color.b > 232 and color.a > 110
}

fn has_head_near(her: Searcher, place: Point) -> Bool {
  List
    .filled_by(9, i => place + Point(F64(i % 3), F64(i / 3)) - 1.0)
    .any(it => has_head_at(her, it))
}

// Reads a square of the screen until it has found a dozen heads.
fn heads_in(her: Searcher, corner: Point) -> List<Point> {
  var heads = List<Point>()
  for i in 0..2500 {
    place = corner + Point(F64(i % 50), F64(i / 50)) * 2.0 + 0.5
    if heads.all(head => head.distance_to(place) > 4.0) and has_head_at(her, place) {
      heads.push(place)
    }

    if heads.size == 12 { break }
  }

  heads
}

// Where the water takes something. This doesn't use a drifter.
fn carried(current: Current, from: Point, seconds: F64) -> Point {
  var at = from
  for _ in 0..500 { at += current.velocity(at) * (seconds / 500.0) }
  at
}

fn expect_foam_follows(her: Searcher, current: Current, corner: Point) {
  heads = heads_in(her, corner)
  wait(250ms)
  seen_after = [0.25, 0.0, -0.25].map(
    seconds => heads.count(head => has_head_near(her, carried(current, head, seconds)))
  )
  expect heads.size == 12

  // A few specks fade out meanwhile, and a few others happen to be where these were.
  expect seen_after[0] >= 9 and seen_after[1] <= 3 and seen_after[2] <= 3
}

test "foam on the screen goes with the current, downstream in the open and upstream in an eddy" {
  set_time_limit(240s)
  her = arrive()
  current = generate(Choice {}).current
  (corner, way) = each((Point(450.0, -330.0), 1.0), (Point(530.0, -128.0), -1.0))
  expect current.velocity(corner + Point(50.0, 20.0)).x * way > 15.0
  expect_foam_follows(her, current, corner)
}

test "on going to another river, the foam follows that river's current" {
  set_time_limit(240s)
  her = arrive()
  her.tab.click("Another river")
  her.tab.click("An afternoon: 7 eddies")
  her.tab.type("River number", "1")
  her.tab.click("Set out")
  wait(1s)

  // The first river has an eddy here, and this one hasn't.
  expect_foam_follows(her, generate(Choice { length: :medium }).current, Point(530.0, -128.0))
}
