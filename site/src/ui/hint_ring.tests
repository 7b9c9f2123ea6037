import test_tabs { css, wait }
import ../testing/places { first_divide }
import ../testing/searcher { arrive, middle }

with test_tabs

test "a hint rings the nearest unmarked point, and a second one closes in on it" {
  var her = arrive()
  her.tab.click("Hint")
  expect her.message() == "There’s a dividing point inside the ring, in open water."
  wait(2s)
  her.click_canvas_pixel(middle)
  expect her.tallies() == ["0 of 4", "0 of 11"] and her.message().starts_with("Close, but")
  her.tab.click("Hint")
  wait(2s)
  her.center = first_divide
  on_ring = first_divide + Point(26.0, 3.0)
  expect her.color_of("#water", on_ring).a == 255
  her.click_canvas_pixel(middle)
  wait(2s)
  expect her.tallies() == ["0 of 4", "1 of 11"] and her.color_of("#water", on_ring).a < 255
  her.tab.click("Hint")
  expect her.message() == "There’s a whirl inside the ring."
}

// A key that's pressed while a river is being made comes before the next frame. A test can only
// hold that frame back by hiding the tab.
test "a hint goes with its river, and doesn't wait for the next frame" {
  set_time_limit(120s)
  her = arrive()
  her.tab.click("Another river")
  her.tab.click("A whole day out: 11 eddies")
  her.tab.type("River number", "1")
  her.tab.click("Set out")
  her.tab.click(css(".reaches button", showing: "lower reach"))
  wait(2s)
  her.tab.click("Hint")
  expect her.message().ends_with("where the stream leaves a boulder.")
  her.tab.hide()
  her.tab.back()
  expect her.message().starts_with("Drag the map")
  her.tab.show()
  her.tab.click("Hint")
  expect her.message() == "There’s a dividing point inside the ring, in open water."
}
