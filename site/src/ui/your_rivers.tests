import test_tabs { BoundingBox, css, wait }
import ../river/river { generate }
import ../testing/fixtures { Saved, first_points, one_mark_on_each }
import ../testing/places { first_whirl, opening_place, pier_nose, pier_tail, running_water }
import ../testing/searcher { Searcher, arrive, come_back_to, line_of }

with test_tabs

const short_river = "River 1 · A short stroll"
const medium_river = "River 1 · An afternoon"
const medium = Choice { length: :medium }

fn Searcher.lines(self) -> List<Text> { @tab.texts(css(".line")) }

// Opens the dialog, reads it, and closes it again.
fn Searcher.read_list(self) -> List<Text> {
  @open_list()
  lines = @lines()
  @tab.click("Stay here")
  lines
}

fn Searcher.go_back_to(edit self, name: Str) {
  @open_list()
  @tab.click(line_of(name))
  wait(1s)
  @center = opening_place
}

test "a mark lists its river, and a miss or a hint doesn't" {
  set_time_limit(120s)
  her = arrive()
  her.click_place(running_water)
  her.tab.click("Hint")
  her.open_list()
  expect not her.tab.is_visible("Your rivers") and her.lines().is_empty()
  her.tab.reload()
  wait(500ms)
  her.click_place(pier_nose)
  her.open_list()
  expect her.tab.is_visible("Your rivers")
  expect her.lines() == ["{short_river} You’re here 1 of 15 points marked"]
}

test "a line is chosen by keyboard, and Back returns from its river" {
  set_time_limit(240s)
  var her = arrive()
  her.mark(pier_nose)
  her.open_list()
  her.tab.click("An afternoon: 7 eddies")
  her.tab.type("River number", "1")
  her.tab.click("Set out")
  wait(1s)
  her.center = opening_place
  her.mark_points([0, 1], choice: medium)
  before = her.notebooks()
  her.open_list()
  expect her.lines()
    == ["{medium_river} You’re here 2 of 24 points marked", "{short_river} 1 of 15 points marked"]
  her.tab.focus("Set out")
  for key in ["tab", "tab", "enter"] { her.tab.press(key) }
  wait(1s)
  expect her.tab.count(css("dialog[open]")) == 0 and her.tab.address() == "/?river=1&length=short"
  expect her.tallies() == ["0 of 4", "1 of 11"]
  her.tab.back()
  wait(1s)
  expect her.tab.address() == "/?river=1&length=medium" and her.tab.count(css(".entry")) == 2
  expect her.notebooks() == before
}

test "the open river's line only closes the dialog" {
  set_time_limit(120s)
  var her = come_back_to([Saved { entries: [0] }, Saved { title: "2-short", entries: [0] }])
  her.go_back_to("River 2")
  her.tab.click("Hint")
  hint = her.message()
  her.go_back_to("River 2")
  expect her.tab.count(css("dialog[open]")) == 0 and her.message() == hint
  her.tab.back()
  expect her.tab.address() == "/?river=1&length=short"
}

test "a new mark moves a river up, and a repeat, a miss, a hint or a refused cast doesn't" {
  set_time_limit(240s)
  var her = arrive()
  her.mark(pier_nose)
  her.tab.visit("/?river=1&length=medium")
  wait(500ms)
  her.center = opening_place
  her.mark_points([0, 1], choice: medium)
  her.go_back_to(short_river)
  her.mark(pier_nose)
  expect her.message() == "That one is already in your notebook."
  her.mark(running_water)
  her.drag_to(running_water)
  her.tab.press("c")
  expect her.message().starts_with("The cross isn’t in a charted eddy.")
  her.tab.click("Hint")
  expect her.read_list()
    == ["{medium_river} 2 of 24 points marked", "{short_river} You’re here 1 of 15 points marked"]
  her.tab.reload()
  wait(500ms)
  her.center = opening_place
  her.click_place(pier_tail)
  moved = [
    "{short_river} You’re here 2 of 15 points marked",
    "{medium_river} 2 of 24 points marked",
  ]
  expect her.read_list() == moved
  her.tab.reload()
  expect her.read_list() == moved
}

test "a cast moves its river up, and only one that hooks the boot names its eddy" {
  set_time_limit(240s)
  var her = come_back_to([Saved { entries: [0, 2] }, Saved { title: "1-medium", entries: [0, 1] }])
  (charting, news) = each(([13, 14], "Hooked in The Slow Waltz, "), ([6, 7], ""))
  her.mark_points(charting)
  her.go_back_to(medium_river)
  her.mark_points([2], choice: medium)
  her.go_back_to(short_river)
  expect her.read_list()[0] == "{medium_river} 3 of 24 points marked"
  her.tab.click("Cast here")
  expect her.read_list() == [
    "{short_river} You’re here {news}4 of 15 points marked",
    "{medium_river} 3 of 24 points marked",
  ]
}

test "after the boot is hooked, a line has today's count, until the map is finished" {
  set_time_limit(240s)
  var her = come_back_to([Saved { entries: [0, 2, 13, 14] }])
  her.tab.click("Cast here")
  her.tab.reload()
  wait(500ms)
  her.mark_points([1])
  expect her.read_list()
    == ["{short_river} You’re here Hooked in The Slow Waltz, 5 of 15 points marked"]
  expect her.tab.has_text(css(".ending p"), "with 4 of 15 points marked")
  her.mark_points([3, 4, 5, 6, 7, 8, 9, 10, 11, 12])
  expect her.read_list() == ["{short_river} You’re here Finished: hooked in The Slow Waltz"]
}

test "an open list follows what another tab marks, or starts again" {
  set_time_limit(240s)
  her = come_back_to([Saved { entries: [0] }, Saved { title: "1-medium", entries: [0, 1] }])
  her.open_list()
  var him = arrive(address: "/?river=1&length=medium")
  him.mark_points([2], choice: medium)
  wait(500ms)
  expect her.lines()
    == ["{medium_river} 3 of 24 points marked", "{short_river} You’re here 1 of 15 points marked"]
  him.tab.click("Start again")
  him.tab.click("Rub them out")
  wait(500ms)
  expect her.lines() == ["{short_river} You’re here 1 of 15 points marked"]
}

test "a mark keeps the order that another tab has saved, even before this one hears of it" {
  set_time_limit(120s)
  her = come_back_to([
    Saved { title: "2-short", entries: [0] },
    Saved { title: "3-short", entries: [0] },
  ])
  her.tab.store(:unsent, "recent-rivers", `[{"number":3,"length":"short"}]`, is_heard: false)
  her.click_place(first_whirl)
  expect her.read_list().map(line => line.first_bytes(7)) == ["River 1", "River 3", "River 2"]
}

test "rivers from before there was a list come last, until she adds to them" {
  set_time_limit(240s)
  var her = come_back_to([
    Saved { title: "4242-long", entries: first_points(5) },
    Saved { title: "152-medium", entries: first_points(24) },
    Saved { entries: [0, 2] },
  ])
  twins = "River 152 · An afternoon"
  long = "River 4242 · A whole day out"
  (two, found) = ("2 of 15 points marked", "Finished: found in The Cauldron")
  before = her.notebooks()
  expect her.read_list()
    == ["{short_river} You’re here {two}", "{twins} {found}", "{long} 5 of 37 points marked"]
  her.go_back_to(twins)
  expect her.read_list()
    == ["{short_river} {two}", "{twins} You’re here {found}", "{long} 5 of 37 points marked"]
  her.go_back_to(long)
  expect her.notebooks() == before
  her.mark_points([5], choice: Choice { number: 4242, length: :long })
  expect her.read_list()
    == ["{long} You’re here 6 of 37 points marked", "{short_river} {two}", "{twins} {found}"]
}

test "a redrawn river is listed by the marks that its notebook shows, and by no others" {
  set_time_limit(120s)
  before_redrawing = Saved { title: "18958-short", entries: [0, 1, 2] }
  her = come_back_to([before_redrawing, Saved { title: "2-short", entries: [-1, 99] }])
  her.open_list()
  expect not her.tab.is_visible("Your rivers")
  her.keep([before_redrawing, Saved { title: "18958-short-redrawn", entries: [4] }])
  wait(500ms)
  total = generate(Choice { number: 18_958 }).points.size
  expect her.lines() == ["River 18958 · A short stroll 1 of {total} points marked"]
}

fn lies_within(inner: BoundingBox, outer: BoundingBox) -> Bool {
  outer.x <= inner.x
    and inner.x + inner.width <= outer.x + outer.width + 1.0
    and outer.y <= inner.y
    and inner.y + inner.height <= outer.y + outer.height + 1.0
}

fn Searcher.can_reach_the_form(self) -> Bool {
  form = @tab.bounding_box(css("dialog form"))
  lies_within(form, @tab.bounding_box(css("html")))
    and lies_within(@tab.bounding_box("River number"), form)
    and lies_within(@tab.bounding_box("Set out"), form)
}

test "on a phone, a hundred rivers scroll, and keep neither the form waiting nor out of reach" {
  set_time_limit(240s)
  her = come_back_to(one_mark_on_each(100))
  (width, height) = each((360, 640), (740, 360), (568, 280))
  her.tab.resize(width, height)
  her.tab.click("Another river")

  // No time has passed, so no other river has been made yet.
  expect her.can_reach_the_form()
  her.tab.type("River number", "777")
  expect her.tab.is_enabled("Set out") and her.lines()[1] == "River 2 · A short stroll …"

  list = css(".your-rivers ul")
  for _ in 0..2 {
    her.tab.scroll_by(list, 0.0, 9000.0)
    wait(500ms)
  }

  last = line_of("River 100 ")
  total = generate(Choice { number: 100 }).points.size
  expect her.tab.texts(last) == ["River 100 · A short stroll 1 of {total} points marked"]
  expect lies_within(her.tab.bounding_box(last), her.tab.bounding_box(css("dialog[open]")))
  expect her.can_reach_the_form() and not her.tab.overflows_horizontally(list)
  her.tab.click(last)
  expect her.tab.address() == "/?river=100&length=short"
}

test "Tab reaches lines that weren't drawn when the dialog opened" {
  set_time_limit(240s)
  her = come_back_to(one_mark_on_each(100))
  her.open_list()
  expect her.lines().size < 20
  her.tab.focus("Set out")
  for _ in 0..40 { her.tab.press("tab") }
  her.tab.press("space")
  expect her.tab.address() == "/?river=40&length=short"
}
