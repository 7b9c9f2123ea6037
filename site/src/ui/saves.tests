import test_tabs { css, wait }
import ../river/point { Point }
import ../testing/fixtures { Saved }
import ../testing/places { first_divide, first_whirl, pier_nose }
import ../testing/searcher { arrive, come_back_to }

with test_tabs

test "marks outlast a reload, and aren't entered again after it" {
  set_time_limit(120s)
  her = arrive()
  her.click_place(first_whirl)
  her.tab.reload()
  wait(500ms)
  expect her.tallies() == ["1 of 4", "0 of 11"]
  her.click_place(first_whirl)
  expect her.tallies() == ["1 of 4", "0 of 11"]
}

// This looks in the area that Stet restores after a crash. test/killed_browser.mjs has a real one.
test "marks are saved where they outlast a crash, along with those from an earlier version" {
  set_time_limit(120s)
  her = arrive()
  her.tab.store(:local, "logbooks", `{"1-short":{"entries":[0]},"2-long":{"entries":[3]}}`)
  her.tab.reload()
  wait(500ms)
  her.click_place(first_whirl)
  expect her.tab.stored(:unsent, "logbooks")
    == `{"1-short":{"entries":[0,5],"misses":0,"hints":0,"casts":[]},"2-long":{"entries":[3],"misses":0,"hints":0,"casts":[]}}`

  // Once they're rubbed out, the earlier ones don't come back.
  her.tab.click("Start again")
  her.tab.click("Rub them out")
  her.tab.reload()
  expect her.tallies() == ["0 of 4", "0 of 11"]
}

// The browser has its own sines and cosines, so its rivers are pinned too.
test "a mark that was saved at the far end of a longer river is still at the same place" {
  set_time_limit(120s)
  (length, id, place) =
    each(("medium", 23, Point(2456.0, -162.0)), ("long", 36, Point(4158.0, 195.0)))
  saved = Saved { title: "1-{length}", entries: [id] }
  var her = come_back_to([saved], address: "/?river=1&length={length}")
  her.mark(place)
  expect her.message() == "That one is already in your notebook."
}

test "marks from before a river was redrawn aren't taken for marks on the new one" {
  set_time_limit(120s)
  her = arrive(address: "/?river=18958&length=short")
  her.keep([Saved { title: "18958-short", entries: [0, 1, 2] }])
  her.tab.reload()
  expect her.tab.count(css(".entry")) == 0
  her.keep([Saved { title: "18958-short-redrawn", entries: [0, 1, 2] }])
  her.tab.reload()
  expect her.tab.count(css(".entry")) == 3
}

test "two tabs share one notebook" {
  set_time_limit(120s)
  (her, him) = (arrive(), arrive())
  her.click_place(first_divide)
  him.click_place(first_divide)
  him.click_place(pier_nose)
  her.click_place(first_whirl)
  wait(500ms)
  expect her.tallies() == ["1 of 4", "2 of 11"] and him.tallies() == her.tallies()
}

test "the search goes on when nothing can be saved" {
  her = arrive()
  her.tab.set_storage_full(true)
  her.click_place(first_whirl)
  her.click_place(first_divide)
  expect her.tallies() == ["1 of 4", "1 of 11"]
}

test "a damaged save makes no false or double entries" {
  her = come_back_to([each(Saved { entries: [5, 5] }, Saved { entries: [-1, 15] })])
  her.click_place(first_whirl)
  expect her.tallies() == ["1 of 4", "0 of 11"]
}

test "a damaged logbook doesn't take another river's marks with it" {
  set_time_limit(120s)
  her = come_back_to([Saved { entries: [5] }, Saved { title: "2-short", entries: [1, 1] }])
  expect her.tallies() == ["1 of 4", "0 of 11"]

  // The next save sets the damaged text aside.
  her.click_place(first_divide)
  expect (her.tab.stored(:unsent, "logbooks.replaced") else "").contains("[1,1]")
}
