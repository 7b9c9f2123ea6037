import test_tabs { css, wait }
import ./river/point { Point }
import ./river/river { Choice, generate }
import ./testing/fixtures { Saved, every_point }
import ./testing/places {
  first_divide, first_whirl, ladle_whirl, last_whirl, pier_nose, running_water,
}
import ./testing/searcher { arrive, come_back_to, middle }

with test_tabs

// These are the clicks of "A first search" in README.md, and some of what's said after each.
const first_search: List<(Point, Text)> = [
  (Point(514.0, 403.0), "A dividing point, in open water"),
  (Point(522.0, 498.0), "Widow’s Wheel is charted, and up bobs a rubber duck"),
  (Point(343.0, 502.0), "A dividing point, where the stream leaves a pier"),
  (Point(197.0, 464.0), "That frees the hook that was snagged on the pier"),
]

test "the first search in README.md goes as it says" {
  set_time_limit(120s)
  her = arrive(address: "/?river=1&length=short")
  for (pixel, news) in first_search {
    her.click_window_pixel_and_wait(pixel)
    expect her.message().contains(news)
  }

  expect her.crossed_off() == ["Widow’s Wheel"] and her.hooks() == "1 hook in hand"
}

test "hints find the same four points, in a window of another size" {
  set_time_limit(120s)
  her = arrive()
  (width, height) = each((390, 800), (1500, 950))
  her.tab.resize(width, height)
  her.tab.reload()
  wait(500ms)
  for (_, news) in first_search {
    for _ in 0..2 { her.tab.press("h") }
    wait(2s)
    her.tab.press("m")
    expect her.message().contains(news)
  }
}

test "each mark is classed, and has one entry however often it's made" {
  set_time_limit(120s)
  var her = arrive()
  for offset in [0.0, 12.0, -12.0] {
    for place in [first_divide, first_whirl, pier_nose] { her.mark(place + offset) }
  }

  expect her.message() == "That one is already in your notebook."
  expect her.tallies() == ["1 of 4", "2 of 11"]
  expect her.tab.texts(css(".reaches b")) == ["3 to find", "4 to find", "5 to find"]
  expect her.tab.count(css(".chapter-whirl li")) == 1
  expect her.tab.texts(css(".chapter-divide li")) == [
    "1 in open water upper reach, on the rim of Widow’s Wheel",
    "2 where the stream strikes a pier upper reach",
  ]
}

test "running water and dry land get no entry" {
  her = arrive()
  her.click_place(running_water)
  expect her.message().starts_with("The water runs on there.")
  her.click_place(Point(520.0, -400.0))
  expect her.message().starts_with("That’s dry land.")
  expect her.tallies() == ["0 of 4", "0 of 11"]
}

test "a miss is only called close while the point that it's near is unmarked" {
  set_time_limit(120s)
  her = arrive()
  (whirl, beside_it) = (Point(522.0, 498.0), Point(562.0, 498.0))
  her.click_window_pixel_and_wait(beside_it)
  expect her.message() == "Close, but the water still moves there. Watch the leaf."
  for pixel in [whirl, beside_it] { her.click_window_pixel_and_wait(pixel) }
  expect her.message() == "The water runs on there. Watch where it takes the leaf."
  expect her.misses() == 2
}

test "an entry takes the glass back to its point" {
  var her = arrive()
  her.mark(first_divide)
  her.drag_to(Point(900.0, 0.0))
  her.tab.click(css(".entry"))
  wait(2s)
  her.click_canvas_pixel(middle)
  expect her.message() == "That one is already in your notebook."
}

test "charting an eddy brings up its lost thing, whose clue crosses eddies off" {
  var her = arrive()
  her.mark(ladle_whirl)
  her.mark(first_whirl)
  expect her.message() == "A whirl: Widow’s Wheel. Now find the dividing point on its rim."
  expect her.tab.texts(css(".traits")) == [
    "counterclockwise, middle reach, south, offshore",
    "counterclockwise, upper reach, north, offshore",
  ]
  expect her.tab.count(css(".clue, .ruled-out, .entry .thing")) == 0
  her.mark(first_divide)
  clue = "“The boot’s whirl isn’t in the upper reach.”"
  expect her.message() == "Widow’s Wheel is charted, and up bobs a rubber duck. {clue}"
  expect her.tab.texts(css(".clue")) == [clue]
  expect her.tab.name_of(css(".entry .thing")) == "a rubber duck"
  expect her.crossed_off() == ["Widow’s Wheel"]
}

test "the last mark, and no earlier one, shows which eddy holds the boot" {
  set_time_limit(240s)
  var her = arrive()
  her.mark(running_water)

  // The third press tells her nothing new, and isn't counted.
  for _ in 0..3 { her.tab.click("Hint") }
  wait(3s)
  her.center = first_divide
  for point in generate(Choice {}).points[1..] { her.mark(point.at) }
  expect her.tallies() == ["4 of 4", "10 of 11"] and her.tab.count(css(".ending")) == 0
  expect not her.sees_boot() and not her.sees_flag()
  her.mark(pier_nose)
  expect her.message()
    == "The map is finished. The boot is in The Slow Waltz, chasing a teacup round and round."
  expect her.ending() == ["Found in The Slow Waltz after 1 miss and 2 hints"]
  expect her.crossed_off() == ["Widow’s Wheel", "Otter’s Ladle", "The Dawdle"]
  expect her.tab.texts(css(".chapter-divide li"))[5..9] == [
    "6 where the stream leaves the north bank middle reach, on the rim of The Dawdle",
    "7 where the stream strikes the north bank lower reach, on the rim of The Dawdle",
    "8 where the stream strikes a boulder lower reach",
    "9 where the stream leaves a boulder lower reach",
  ]

  // The glass goes to the boot by itself.
  wait(3s)
  her.center = last_whirl
  expect her.sees_boot() and her.sees_flag()

  // The whole map is shown without the glass, until she clicks on it.
  her.tab.click("See your map")
  wait(3s)
  expect her.color_of("#land", her.center).g > 120
  her.click_canvas_pixel(middle)
  wait(3s)
  expect her.color_of("#land", her.center).g < 120
}

test "the mark that finishes the map says only that, though it also frees a hook" {
  set_time_limit(120s)
  her = come_back_to([Saved { entries: every_point.filter(id => id != 2) }])
  expect her.hooks() == "2 hooks in hand"
  her.click_window_pixel_and_wait(Point(343.0, 502.0))
  expect her.hooks() == "3 hooks in hand"
  expect her.message()
    == "The map is finished. The boot is in The Slow Waltz, chasing a teacup round and round."
}

test "a thing that has no clue has an excuse in its place, which isn't quoted" {
  set_time_limit(120s)
  her = come_back_to([Saved { entries: every_point }])
  expect her.tab.texts(css(".chapter-whirl li:last-child b")) == ["The Slow Waltz"]
  expect her.tab.texts(css(".chapter-whirl li:last-child .clue"))
    == ["Its leaves are hard to read."]
}

test "the page fits a phone, and its buttons don't overlap" {
  her = arrive()
  (width, height) = each((360, 700), (740, 360))
  her.tab.resize(width, height)
  wait(500ms)
  expect not her.tab.overflows_horizontally(css("html, .notebook"))
  expect not her.tab.bounding_box("Sound").overlaps(her.tab.bounding_box("Zoom in"))

  // The glass is still over the same water.
  box = her.tab.bounding_box("The river")
  her.click_canvas_pixel(Point(box.width, box.height) / 2.0 + first_whirl - her.center)
  expect her.tallies() == ["1 of 4", "0 of 11"]
}

test "random use never breaks the page" {
  set_time_limit(240s)
  arrive().tab.run_random_steps(25)
}
