import test_tabs { css, wait }
import ../testing/colors { bare_water, is_leaf }
import ../testing/places { first_divide, first_whirl, ladle_whirl }
import ../testing/searcher { Hand, arrive, middle }

with test_tabs

const dry_land = "That’s dry land. Still points lie in the water, or right at its edge."

test "the map can be dragged, and shown whole" {
  var her = arrive()
  expect her.color_of("#land", Point(100.0, -20.0)) == bare_water
  her.drag_to(Point(200.0, 0.0))
  wait(500ms)
  expect her.color_of("#land", Point(-200.0, 0.0)).a == 0
  her.tab.press_in("The river", "0")
  wait(2s)
  expect her.tab.is_disabled("Zoom out")
}

test "foam shows in the glass, and nowhere else" {
  her = arrive()
  wait(1s)
  expect her.color_of("#land", first_whirl).r < 60
  var inside = 0, outside = 0
  for y in -60..0 {
    if her.color_of("#water", Point(580.0, F64(y))).a > 0 { inside += 1 }
    if her.color_of("#water", Point(842.0, F64(y))).a > 0 { outside += 1 }
  }

  expect inside > 5 and outside == 0
}

test "a drag that ends on a whirl doesn't mark it, and nor does a right click" {
  var her = arrive()
  her.drag_to(first_whirl)
  her.tab.right_click("The river")
  her.drag_to(first_whirl + 20.0)
  expect her.tallies() == ["0 of 4", "0 of 11"]
  her.click_place(first_whirl)
  expect her.tallies() == ["1 of 4", "0 of 11"]
}

test "a click on the paper marks nothing, and brings the glass there" {
  her = arrive()
  her.click_place(ladle_whirl)
  expect her.tallies() == ["0 of 4", "0 of 11"]
  wait(2s)
  her.click_canvas_pixel(middle)
  expect her.tallies() == ["1 of 4", "0 of 11"]
}

test "a mark lands where the pointer is after zooming" {
  her = arrive()
  her.tab.click("Zoom in")
  wait(2s)
  her.click_canvas_pixel(middle + (first_whirl - her.center) * 2.0)
  expect her.tallies() == ["1 of 4", "0 of 11"]
}

test "a pinch or an interrupted touch marks nothing, and a tap still works afterward" {
  var her = arrive()
  her.drag_to(first_whirl)
  her.tab.finger_down("The river", middle.x, middle.y)
  her.tab.cancel_touch()
  her.tab.finger_down("The river", middle.x, middle.y)
  her.tab.finger_down("The river", middle.x + 50.0, middle.y, finger: 2)
  her.tab.finger_move("The river", middle.x + 100.0, middle.y, finger: 2)
  her.tab.finger_up(finger: 2)
  her.tab.finger_up()
  expect her.tallies() == ["0 of 4", "0 of 11"]
  her.tab.tap("The river")
  expect her.tallies() == ["1 of 4", "0 of 11"]
}

test "the wheel zooms about the pointer" {
  her = arrive()
  for _ in 0..15 { her.tab.scroll_by("The river", 0.0, -200.0) }
  expect her.tab.is_disabled("Zoom in")
  her.click_canvas_pixel(middle + (first_divide - her.center) * 3.0)
  expect her.tallies() == ["0 of 4", "1 of 11"]
}

test "a click on the bridge's deck costs nothing, and its pier can still be marked" {
  set_time_limit(120s)
  her = arrive()
  her.click_window_pixel(Point(278.0, 350.0))
  expect her.misses() == 0 and her.message().starts_with("That’s the bridge.")

  // A leaf would float out from under the deck.
  for _ in 0..6 {
    wait(250ms)
    for y in 340..=360 by 4 {
      expect not is_leaf(her.tab.color_at(css("#water"), 316.0, F64(y)))
    }
  }

  for pixel in [Point(197.0, 464.0), Point(343.0, 502.0)] { her.click_window_pixel(pixel) }
  expect her.tallies() == ["0 of 4", "2 of 11"] and her.hooks() == "1 hook in hand"
}

test "the deck is the bridge over a bank too, and the road beyond it is dry land" {
  set_time_limit(120s)
  her = arrive()
  her.click_window_pixel_and_wait(Point(278.0, 180.0))
  expect her.message() == "That’s the bridge. No still point lies under it."
  her.click_window_pixel_and_wait(Point(278.0, 130.0))
  her.tab.press("m")
  expect her.message() == dry_land and her.misses() == 0
}

test "a click on the status line, where it lies over the paper, only sends the glass there" {
  set_time_limit(120s)
  her = arrive()
  opening_words = her.message()
  her.click_window_pixel_and_wait(Point(460.0, 45.0))
  expect her.notebooks() is none and her.message() == opening_words
  her.tab.press("m")
  expect her.message() == dry_land
}

test "a tap on the status line, where it lies over the glass, is no mark and no miss" {
  set_time_limit(120s)
  her = arrive(address: "/?river=2&length=short")
  her.tab.resize(375, 553)
  her.tab.reload()
  wait(500ms)
  her.click_window_pixel(Point(187.0, 55.0), hand: :finger)
  expect her.notebooks() is none and her.message().starts_with("Drag the map")
}

test "M and Enter cost nothing with the cross on the deck" {
  set_time_limit(120s)
  var her = arrive()
  her.drag_to(Point(340.0, -220.0))
  for key in ["m", "enter"] { her.tab.press_in("The river", key) }
  expect her.misses() == 0 and her.message().starts_with("That’s the bridge.")
}

test "no part of the status line takes a mark or a miss, and the water beside it does" {
  set_time_limit(240s)
  (width, height, hand) =
    each((375, 553, Hand.finger), (320, 568, Hand.finger), (740, 360, Hand.mouse))
  her = arrive()
  her.tab.resize(width, height)
  wait(500ms)
  box = her.tab.bounding_box(css(".message"))
  cross = her.window_pixel_of("The river")

  // She brings a whirl just under it, with two drags. The first begins on the status line.
  bottom = box.y + box.height
  whirl = first_whirl - her.center
  for (from, to) in [
    (Point(cross.x, bottom - 10.0), Point(cross.x - whirl.x, bottom - 10.0)),
    (Point(cross.x, cross.y + whirl.y), Point(cross.x, bottom - 5.0)),
  ] {
    her.tab.point_at("The river", from.x, from.y)
    her.tab.pointer_down()
    her.tab.point_at("The river", to.x, to.y)
    her.tab.pointer_up()
  }

  for y in [bottom - 25.0, bottom - 1.0] {
    for x in [-60.0, -30.0, 0.0, 30.0, 60.0] {
      her.click_window_pixel(Point(cross.x + x, y), hand: hand)
      expect her.notebooks() is none
    }
  }

  her.click_window_pixel(Point(cross.x, bottom + 2.0), hand: hand)
  expect her.tallies() == ["1 of 4", "0 of 11"]
}
