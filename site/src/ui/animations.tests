import test_tabs { wait }
import ../testing/colors { is_leaf, steel }
import ../testing/fixtures { ready_to_cast }
import ../testing/places { ladle_whirl }
import ../testing/searcher { arrive, come_back_to }

with test_tabs

test "a miss drops a leaf, which floats away" {
  her = arrive()
  place = Point(640.0, -250.0)
  her.click_place(place)
  wait(250ms)
  expect is_leaf(her.color_of("#water", place + Point(7.0, 2.0)))
  wait(1s)
  expect her.color_of("#water", place + Point(7.0, 2.0)).a < 255
}

test "a cast is seen where it lands, for a while, and a refused one isn't" {
  set_time_limit(120s)
  var her = come_back_to([ready_to_cast])
  shank = ladle_whirl + Point(6.0, 0.0)
  her.tab.click("Cast here")

  // The glass has gone to the eddy.
  wait(1500ms)
  her.center = ladle_whirl
  expect her.color_of("#water", shank) == steel
  wait(2s)
  expect her.color_of("#water", shank) != steel
  her.tab.press("c")
  wait(1s)
  expect her.message().starts_with("That eddy is crossed off")
  expect her.color_of("#water", shank) != steel
}
