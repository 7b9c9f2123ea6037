import test_tabs { css, wait }
import ./river/point { Point }
import ./searcher { arrive, first_divide, first_whirl, middle, pier_nose, running_water }

with test_tabs

test "each mark is classed, and has one entry however often it's made" {
  var her = arrive()
  for offset in [0.0, 12.0, -12.0] {
    for place in [first_divide, first_whirl, pier_nose] { her.mark(place + offset) }
  }

  expect her.message() == "That one is already in your notebook."
  expect her.tallies() == ["1 of 4", "2 of 11"]
  expect her.tab.count(css(".chapter-whirl li")) == 1
  expect her.tab.texts(css(".chapter-divide li"))
    == ["1 in open water", "2 where the stream strikes a pier"]
}

test "running water and dry land get no entry" {
  her = arrive()
  her.click(running_water)
  expect her.message().starts_with("The water runs on there.")
  her.click(Point(520.0, -400.0))
  expect her.message().starts_with("That’s dry land.")
  expect her.tallies() == ["0 of 4", "0 of 11"]
}

test "an entry takes the glass back to its point" {
  var her = arrive()
  her.mark(first_divide)
  her.drag_to(Point(900.0, 0.0))
  her.tab.click(css(".entry"))
  wait(2s)
  her.click_pixel(middle)
  expect her.message() == "That one is already in your notebook."
}
