import test_tabs { wait }
import ../river/point { Point }
import ../testing/fixtures { Saved, every_point }
import ../testing/places { first_whirl }
import ../testing/searcher { arrive, come_back_to, middle }

with test_tabs

test "a finished map is still finished when she comes back" {
  her = come_back_to([Saved { entries: every_point, misses: 3, hints: 1 }])
  expect her.message().starts_with("The map is finished.") and her.tab.is_disabled("Hint")
  expect her.ending() == ["Found in The Slow Waltz after 3 misses and 1 hint"]
}

test "a leaf that's dropped on a finished map isn't counted as a miss" {
  set_time_limit(120s)
  her = come_back_to([Saved { entries: every_point, misses: 3, hints: 1 }])
  her.tab.click("Watch the boot")
  wait(2s)
  her.click_canvas_pixel(middle + Point(0.0, -200.0))
  expect her.message().starts_with("The water runs on there.")
  expect her.ending() == ["Found in The Slow Waltz after 3 misses and 1 hint"]
}

test "starting again rubs out the marks, but only if she's sure" {
  set_time_limit(120s)
  her = arrive()
  her.click_place(first_whirl)
  her.tab.click("Start again")
  her.tab.click("Cancel")
  expect her.tallies() == ["1 of 4", "0 of 11"]
  her.tab.click("Start again")
  her.tab.click("Rub them out")
  her.tab.reload()
  expect her.tallies() == ["0 of 4", "0 of 11"]
}

// The claim in app.stet asks for a yes, but not that it was about the river that's open.
test "going Back withdraws the question, so a yes can't rub out another river" {
  set_time_limit(120s)
  her = come_back_to([Saved { entries: [5] }, Saved { title: "2-short", entries: [0] }])
  her.tab.click("Another river")
  her.tab.type("River number", "2")
  her.tab.click("Set out")
  her.tab.click("Start again")
  expect her.tab.is_visible("Rub them out")
  her.tab.back()
  expect not her.tab.is_visible("Rub them out") and her.tallies() == ["1 of 4", "0 of 11"]
}
