import test_tabs { TestColor, css, open_tab, wait }

test "the map can be dragged, and shown whole" with test_tabs {
  open_water = TestColor { r: 228, g: 233, b: 217, a: 255 }
  tab = open_tab("/")
  wait(100ms)
  expect tab.color_at(css("#land"), 100.0, 400.0) == open_water
  tab.point_at("The river", 100.0, 400.0)
  tab.pointer_down()
  tab.point_at("The river", 500.0, 400.0)
  tab.pointer_up()
  wait(100ms)
  expect tab.color_at(css("#land"), 100.0, 400.0).a == 0
  tab.press_in("The river", "0")
  wait(2s)
  expect tab.is_disabled("Zoom out")
}
