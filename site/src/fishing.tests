// Fishing for the boot on the page, from freeing a hook to starting again.
import test_tabs { css, wait }
import ./river/point { Point }
import ./river/river { Choice }
import ./testing/colors { steel }
import ./testing/fixtures {
  Saved, after_catch, after_empty_cast, catch_figures, empty_cast, every_point, ready_to_cast,
}
import ./testing/places {
  first_whirl, ladle_whirl, last_whirl, opening_place, pier_nose, pier_tail, running_water,
}
import ./testing/searcher { Searcher, arrive, come_back_to }

with test_tabs

// The shanks of the hooks on the first river's north pier, south pier and boulder.
const shanks = [Point(294.5, -82.0), Point(294.5, 199.0), Point(1477.5, 112.0)]

// She looks at the north pier through the glass, and at the other rocks on the paper.
fn Searcher.snagged_hooks(edit self) -> List<Bool> {
  var seen = List<Bool>()
  for (shank, center) in [
    (shanks[0], Point(400.0, -160.0)),
    (shanks[1], Point(400.0, -160.0)),
    (shanks[2], Point(1100.0, 0.0)),
  ] {
    if center != @center { @drag_to(center) }
    wait(250ms)
    seen.push(@color_of("#water", shank) == steel)
  }

  seen
}

test "a pier's last point frees its hook, once" {
  set_time_limit(240s)
  var her = arrive()
  expect her.snagged_hooks() == [true, true, true]
  her.mark(pier_nose)
  wait(1s)
  her.mark(pier_nose)
  expect her.hooks() == "0 hooks in hand"
  her.mark(pier_tail)
  expect her.message().ends_with("That frees the hook that was snagged on the pier.")
  expect her.hooks() == "1 hook in hand" and her.snagged_hooks() == [false, true, true]
  her.mark(pier_tail)
  her.tab.reload()
  expect her.hooks() == "1 hook in hand"
}

// Returns what the status line then says.
fn Searcher.cast_at(edit self, place: Point) -> Text {
  if place != @center { @drag_to(place) }
  @hold("c")
  @message()
}

test "a cast needs a charted eddy, is made once, and crosses the eddy off if it's empty" {
  set_time_limit(240s)
  var her = come_back_to([Saved { entries: [0, 2] }])
  him = arrive()
  in_the_open = her.cast_at(running_water)
  expect in_the_open.starts_with("The cross isn’t in a charted eddy.")
  her.mark(ladle_whirl)
  expect her.cast_at(ladle_whirl) == in_the_open and not her.tab.is_visible("Cast here")
  her.mark_points([7])
  expect her.tab.texts(css(".bearings"))[2] == "middle reach, on the rim of Otter’s Ladle"
  expect her.tab.is_visible("Cast here") and her.hooks() == "1 hook in hand"
  expect her.cast_at(ladle_whirl) == "The hook comes up empty. The boot isn’t in Otter’s Ladle."
  expect her.hooks() == "0 hooks in hand" and her.crossed_off() == ["Otter’s Ladle"]
  expect her.tab.texts(css(".chapter-whirl li"))[0].ends_with("The hook came up empty.")
  expect her.cast_at(ladle_whirl).starts_with("That eddy is crossed off")
  expect her.tab.stored(:unsent, "logbooks")
    == `{"1-short":{"entries":[0,2,6,7],"misses":0,"hints":0,"casts":[{"eddy":1,"marked":4,"misses":0,"hints":0}]}}`
  wait(500ms)
  expect him.tab.texts(css(".notebook")) == her.tab.texts(css(".notebook"))
}

test "an empty cast with C leaves the view where it is" {
  set_time_limit(120s)
  her = come_back_to([ready_to_cast])
  her.click_window_pixel_and_wait(Point(826.0, 712.0))
  for key in ["right", "c"] { her.tab.press(key) }
  expect her.message() == "The hook comes up empty. The boot isn’t in Otter’s Ladle."
  wait(2s)

  // The whirl is 24 pixels left of the cross. If it were under it, this would be out of reach.
  her.click_window_pixel(Point(415.0, 400.0))
  expect her.message() == "That one is already in your notebook."
}

test "with another hook, a cast from the notebook raises the boot" {
  set_time_limit(240s)
  var her = come_back_to([after_empty_cast])
  her.mark_points([14, 13])
  expect not her.tab.is_visible("Cast here")
  expect her.cast_at(last_whirl).starts_with("You hold no hook.")
  expect not her.sees_boot() and not her.sees_flag()
  her.mark_points([1, 3])
  her.tab.click("Cast here")
  expect her.message().starts_with("You’ve hooked the boot, in The Slow Waltz!")
  expect her.ending() == [catch_figures] and her.hooks() == "0 hooks in hand"
  expect her.tab.texts(css(".reaches b")) == ["2 to find", "2 to find", "3 to find"]

  // The glass goes to the boot by itself.
  wait(3s)
  her.center = last_whirl
  expect her.sees_boot() and her.sees_flag()
}

test "once the boot is hooked the search goes on, but casts and figures don't" {
  set_time_limit(240s)
  var her = come_back_to([after_catch])
  expect her.message().starts_with("You’ve hooked the boot")
  her.mark(running_water)
  her.tab.click("Hint")
  expect her.message() == "There’s a dividing point inside the ring, in open water."
  her.tab.reload()
  wait(500ms)
  her.mark_points([11, 12])
  expect her.hooks() == "1 hook in hand" and not her.tab.is_visible("Cast here")
  for place in [last_whirl, ladle_whirl, running_water] {
    expect her.cast_at(place).starts_with("The boot is already up")
  }

  her.mark_points([4, 5, 8, 9, 10])
  expect her.message().starts_with("The map is finished.") and her.ending() == [catch_figures]
  her.tab.reload()
  expect her.ending() == [catch_figures] and her.hooks() == "1 hook in hand"
}

test "starting again sinks the boot, forgets the casts, and snags every hook again" {
  set_time_limit(240s)
  var her = come_back_to([after_catch])
  her.drag_to(last_whirl)
  expect her.sees_boot() and her.sees_flag()
  her.tab.click("Start again")
  her.tab.click("Rub them out")
  her.center = opening_place
  expect her.message().starts_with("Drag the map") and her.ending().is_empty()
  expect her.hooks() == "0 hooks in hand" and her.snagged_hooks() == [true, true, true]
  her.mark(ladle_whirl)
  expect her.tallies()[0] == "1 of 4" and her.crossed_off().is_empty()
  her.drag_to(last_whirl)
  expect not her.sees_boot() and not her.sees_flag()
}

test "a logbook from before there was fishing has its hooks, and can end as it always did" {
  set_time_limit(240s)
  var her = come_back_to([Saved { entries: [0, 1, 2, 3, 4, 5], misses: 2, hints: 1 }])
  expect her.tab.count(css(".entry")) == 6 and her.hooks() == "2 hooks in hand"
  expect her.cast_at(first_whirl).starts_with("That eddy is crossed off")
  expect her.hooks() == "2 hooks in hand" and not her.tab.is_visible("Cast here")
  her.mark_points([6, 7, 8, 9, 10, 11, 12, 13, 14])
  expect her.ending() == ["Found in The Slow Waltz after 2 misses and 1 hint"]
}

test "a map that's finished without hooking the boot gives its empty casts" {
  set_time_limit(120s)
  her = come_back_to([Saved { entries: every_point, casts: [empty_cast] }])
  expect her.ending() == ["Found in The Slow Waltz after 1 empty cast, 0 misses and 0 hints"]
  expect not her.tab.is_visible("Cast here")
}

test "a cast tells apart two eddies that share their dividing points" {
  set_time_limit(240s)
  twins = Choice { number: 152, length: :medium }
  var her = arrive(address: "/?river=152&length=medium")
  her.mark_points([0, 2, 16, 17, 14], choice: twins)
  expect her.tab.texts(css(".bearings"))[2]
    == "middle reach, on the rims of Otter’s Ladle and The Cauldron"
  her.mark_points([18], choice: twins)
  expect her.message().contains("a rubber duck") and her.message().contains("a corked bottle")
  expect her.cast_at(Point(1808.0, 143.0)).starts_with("That eddy is crossed off")
  expect her.cast_at(Point(1811.0, 9.0)).starts_with("You’ve hooked the boot, in The Cauldron!")
  expect her.ending() == [
    "Hooked in The Cauldron with 6 of 24 points marked, after 0 empty casts, 0 misses and 0 hints",
  ]
}

test "two tabs can't spend one hook, even if one hasn't yet heard of the other's cast" {
  set_time_limit(120s)
  her = come_back_to([Saved { entries: [0, 2, 14, 13] }])
  her.keep([Saved { entries: [0, 2, 14, 13, 6, 7], casts: [empty_cast] }], is_heard: false)
  her.tab.click("Cast here")
  expect her.message().starts_with("You hold no hook.") and her.ending().is_empty()
  expect her.crossed_off() == ["Otter’s Ladle"]
}

// Looks down a strip of open water, on the paper upstream of the bridge.
fn Searcher.sees_streams(self) -> Bool {
  List.filled_by(60, y => @color_of("#land", Point(100.0, F64(y)))).any(color => color.r < 200)
}

test "the streams are inked at the last mark, and not when the boot is hooked" {
  set_time_limit(240s)
  her = arrive()
  her.keep([after_catch.and_marks([4, 5, 8, 9, 10, 11])])
  wait(5s)
  expect her.ending() == [catch_figures] and not her.sees_streams()
  her.keep([after_catch.and_marks([4, 5, 8, 9, 10, 11, 12])])
  wait(5s)
  expect her.sees_streams()
}
