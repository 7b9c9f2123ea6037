import test_tabs { wait }
import ../testing/fixtures { Saved, after_catch, catch_figures, every_point }
import ../testing/searcher { arrive }

with test_tabs

test "the status line follows when another tab finishes the map, or starts it again" {
  set_time_limit(120s)
  her = arrive()
  her.keep([Saved { entries: every_point }])
  wait(500ms)
  expect her.message().starts_with("The map is finished.")
  her.keep([Saved {}])
  wait(500ms)
  expect her.message().starts_with("Drag the map")
}

test "the status line follows when another tab hooks the boot, or starts again" {
  set_time_limit(120s)
  her = arrive()
  her.keep([after_catch])
  wait(500ms)
  expect her.message().starts_with("You’ve hooked the boot") and her.ending() == [catch_figures]
  her.keep([Saved {}])
  wait(500ms)
  expect her.message().starts_with("Drag the map")
}
