import test_tabs { wait }
import ../testing/fixtures { Saved, text_of }
import ../testing/searcher { arrive }

with test_tabs

test "the arrows and M mark a point, even before the glass has come to rest" {
  set_time_limit(120s)
  her = arrive()
  for key in ["right", "right", "m"] { her.tab.press(key) }
  expect her.tallies() == ["0 of 4", "1 of 11"]
  her.tab.key_down("down")
  for _ in 0..4 { her.tab.key_repeat("down") }
  her.tab.key_up("down")
  for key in ["up", "right", "right", "left", "m"] { her.tab.press(key) }
  expect her.tallies() == ["1 of 4", "1 of 11"]
}

test "keys zoom as far as the buttons do" {
  set_time_limit(120s)
  her = arrive()
  for _ in 0..3 { her.tab.press("+") }
  wait(2s)
  expect her.tab.is_disabled("Zoom in") and her.tab.is_enabled("Zoom out")
  for _ in 0..5 { her.tab.press("-") }
  wait(2s)
  expect her.tab.is_enabled("Zoom in") and her.tab.is_disabled("Zoom out")
}

test "= zooms in as + does" {
  set_time_limit(120s)
  her = arrive()
  expect her.tab.is_enabled("Zoom in")
  for _ in 0..3 { her.tab.press("=") }
  wait(2s)
  expect her.tab.is_disabled("Zoom in")
}

test "keys leave the map alone while the guide is open" {
  her = arrive()
  her.tab.click("How to search")
  her.tab.press("h")
  her.tab.press("escape")
  expect her.message().starts_with("Drag the map")
  her.tab.press("h")
  expect her.message().starts_with("There’s a dividing point")
}

test "holding M over a point doesn't replace the news of it" {
  set_time_limit(120s)
  her = arrive()
  for _ in 0..2 { her.tab.press("right") }
  her.hold("m")
  expect her.message().starts_with("A dividing point, in open water.")
}

test "each key that the notebook counts is counted once, however long it's held" {
  set_time_limit(120s)
  her = arrive()
  her.tab.focus("The river")
  for (key, misses, hints) in [("m", 1, 0), ("enter", 2, 0), ("h", 2, 1)] {
    her.hold(key)
    expect her.notebooks() == text_of([Saved { entries: [], misses, hints, casts: [] }])
  }
}
