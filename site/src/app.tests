import test_tabs { css, wait }
import ./river/point { Point }
import ./searcher { arrive, first_divide, first_whirl, middle, pier_nose, running_water }

with test_tabs

test "each mark is classed, and has one entry however often it's made" {
  var her = arrive()
  for offset in [0.0, 12.0, -12.0] {
    for place in [first_divide, first_whirl, pier_nose] { her.mark(place + offset) }
  }

  expect her.message() == "That one is already in your notebook."
  expect her.tallies() == ["1 of 4", "2 of 11"]
  expect her.tab.count(css(".chapter-whirl li")) == 1
  expect her.tab.texts(css(".chapter-divide li"))
    == ["1 in open water", "2 where the stream strikes a pier"]
}

test "running water and dry land get no entry" {
  her = arrive()
  her.click(running_water)
  expect her.message().starts_with("The water runs on there.")
  her.click(Point(520.0, -400.0))
  expect her.message().starts_with("That’s dry land.")
  expect her.tallies() == ["0 of 4", "0 of 11"]
}

test "an entry takes the glass back to its point" {
  var her = arrive()
  her.mark(first_divide)
  her.drag_to(Point(900.0, 0.0))
  her.tab.click(css(".entry"))
  wait(2s)
  her.click_pixel(middle)
  expect her.message() == "That one is already in your notebook."
}

test "charting an eddy brings up its lost thing, whose clue crosses eddies off" {
  var her = arrive()
  her.mark(Point(886.0, 152.0))
  her.mark(first_whirl)
  expect her.message() == "A whirl: Widow’s Wheel. Now find the dividing point on its rim."
  expect her.tab.texts(css(".traits")) == [
    "counterclockwise, middle reach, south side, offshore",
    "counterclockwise, upper reach, north side, offshore",
  ]
  expect her.tab.count(css(".clue, .ruled-out, .entry .thing")) == 0
  her.mark(first_divide)
  clue = "“The boot isn’t in the upper reach.”"
  expect her.message() == "Widow’s Wheel is charted, and up bobs a rubber duck. {clue}"
  expect her.tab.texts(css(".clue")) == [clue]
  expect her.tab.name_of(css(".entry .thing")) == "a rubber duck"
  expect her.tab.texts(css(".ruled-out b")) == ["Widow’s Wheel"]
}
