import test_tabs { css, wait }
import ../testing/colors { is_leaf }
import ../testing/places { first_divide }
import ../testing/searcher { arrive, middle }

with test_tabs

test "a hint rings the nearest unmarked point, and a second one closes in on it" {
  var her = arrive()
  her.tab.click("Hint")
  expect her.message() == "There’s a dividing point inside the ring, in open water."
  wait(2s)
  her.click_canvas_pixel(middle)
  expect her.tallies() == ["0 of 4", "0 of 11"] and her.message().starts_with("Close, but")
  her.tab.click("Hint")
  wait(2s)
  her.center = first_divide
  on_ring = first_divide + Point(26.0, 3.0)
  expect her.color_of("#water", on_ring).a == 255
  her.click_canvas_pixel(middle)
  wait(2s)
  expect her.tallies() == ["0 of 4", "1 of 11"] and her.color_of("#water", on_ring).a < 255
  her.tab.click("Hint")
  expect her.message() == "There’s a whirl inside the ring."
}

test "a miss drops a leaf, which floats away" {
  her = arrive()
  place = Point(640.0, -250.0)
  her.click_place(place)
  wait(250ms)
  expect is_leaf(her.color_of("#water", place + Point(7.0, 2.0)))
  wait(1s)
  expect her.color_of("#water", place + Point(7.0, 2.0)).a < 255
}

test "a reach's tally takes the glass to that reach" {
  her = arrive()
  her.tab.click(css(".reaches button", showing: "lower reach"))
  wait(2s)
  for _ in 0..2 { her.tab.click("Hint") }
  wait(2s)
  her.click_canvas_pixel(middle)
  expect her.tab.texts(css(".reaches b")) == ["6 to find", "4 to find", "4 to find"]
}

test "sound that's turned off stays off" {
  her = arrive()
  expect her.tab.attribute("Sound", "aria-pressed") == "true"
  her.tab.click("Sound")
  her.tab.reload()
  expect her.tab.attribute("Sound", "aria-pressed") == "false"
}
