// A double click does just what its first click does.
import test_tabs { TestColor, css, wait }
import ../testing/colors { is_leaf }
import ../testing/fixtures { Saved, one_mark_on_each, ready_to_cast }
import ../testing/places { first_whirl }
import ../testing/searcher { Hand, Searcher, arrive, come_back_to, line_of, middle }

with test_tabs

fn Searcher.double_click(self, button: Str) {
  wait(1s)
  @double_click_window_pixel(@window_pixel_of(button))
  wait(1s)
}

test "a double click on a dialog's button doesn't mark the river behind it" {
  set_time_limit(120s)
  her = arrive()
  her.click_place(first_whirl)
  her.tab.click("Another river")
  her.double_click("Stay here")
  her.tab.click("Start again")
  her.double_click("Cancel")
  expect her.tallies() == ["1 of 4", "0 of 11"] and her.misses() == 0
  her.tab.click("Another river")
  her.tab.type("River number", "2")
  her.double_click("Set out")
  expect her.tab.address() == "/?river=2&length=short" and her.misses() == 0
}

// All that a click could change. The map's colors stand for the view.
data Sight { notebooks: Text?, address: Text, words: List<Text>, map: List<TestColor> }

fn Searcher.sight(self) -> Sight {
  box = @tab.bounding_box("The river")
  Sight {
    notebooks: @notebooks(),
    address: @tab.address(),
    words: @tab.texts(css(".message, .notebook, dialog[open]")),
    map: List.filled_by(8, i => {
      share = F64(i + 1) / 9.0
      @tab.color_at(css("#land"), box.width * share, box.height * share)
    }),
  }
}

// Where the second click lands, from the first, and how much later.
table Rhythm | hand: Hand | wobble: Point      | gap: Duration {
  quick      | :mouse     | Point(0.0, 0.0)    | 50ms
  shaky      | :finger    | Point(12.0, -10.0) | 450ms
}

// Two searchers in different browsers. One clicks twice wherever the other clicks once.
data Twins { once: Searcher, twice: Searcher, rhythm: Rhythm }

// Each has a hook and a charted eddy, so a stray click could cost a cast too.
fn Twins.new(rhythm: Rhythm) -> Twins {
  twins = Twins { once: arrive(browser: "once"), twice: arrive(browser: "twice"), rhythm }
  for her in [twins.once, twins.twice] { her.keep([ready_to_cast]) }
  wait(3s)
  twins
}

fn Twins.press(self, button: Str) {
  for her in [@once, @twice] { her.tab.click(button) }
  wait(500ms)
}

fn Twins.expect_alike_after(self, pixel: Point) {
  for her in [@once, @twice] { her.click_window_pixel(pixel, hand: @rhythm.hand) }
  wait(@rhythm.gap)
  @twice.click_window_pixel(pixel + @rhythm.wobble, hand: @rhythm.hand)
  wait(2s)
  expect @twice.sight() == @once.sight()
}

test "a double click on any button that closes a dialog does what one click does" {
  set_time_limit(240s)
  twins = Twins(each(Rhythm.quick, Rhythm.shaky))
  for (opener, closer) in [
    ("How to search", "Back to the river"),
    ("Another river", "Stay here"),
    ("Another river", css(".line")),
    ("Start again", "Cancel"),
    ("Start again", "Rub them out"),
    ("Another river", "Set out"),
  ] {
    twins.press(opener)
    if closer == "Set out" {
      for her in [twins.once, twins.twice] { her.tab.type("River number", "2") }
    }

    twins.expect_alike_after(twins.once.window_pixel_of(closer))
    expect twins.once.tab.count(css("dialog[open]")) == 0
  }
}

test "so does a double click outside a dialog, whatever lies there" {
  set_time_limit(240s)
  twins = Twins(each(Rhythm.quick, Rhythm.shaky))
  (water, paper) = (middle - Point(250.0, 0.0), Point(60.0, 200.0))
  buttons = ["Hint", "Another river", "Zoom in", "Cast here", "Start again"]
  for pixel in [water, paper] + buttons.map(it => twins.once.window_pixel_of(it)) {
    twins.press("How to search")
    twins.expect_alike_after(pixel)
    expect twins.once.tab.count(css("dialog[open]")) == 0
  }
}

test "the second click of a double click on a line doesn't land on the map" {
  set_time_limit(120s)
  her = come_back_to(one_mark_on_each(4))
  before = her.notebooks()
  her.open_list()
  box = her.tab.bounding_box(line_of("River 4"))
  her.tab.point_at(line_of("River 4"), 10.0, 10.0)
  for _ in 0..2 {
    her.tab.pointer_down()
    her.tab.pointer_up()
    wait(250ms)
  }

  expect her.tab.address() == "/?river=4&length=short" and her.notebooks() == before

  // A click there does count once the moment has passed.
  wait(1s)
  her.click_canvas_pixel(Point(box.x, box.y) + 10.0)
  expect her.notebooks() != before
}

test "once a dialog has closed, a click elsewhere or later counts, and so does a drag at once" {
  set_time_limit(120s)
  her = arrive()
  her.click_place(first_whirl)
  for misses, (offset, gap) in [(Point(-30.0, 0.0), 50ms), (Point(0.0, 0.0), 800ms)] {
    her.tab.click("Another river")
    wait(500ms)
    pixel = her.window_pixel_of("Stay here")
    her.click_window_pixel(pixel)
    wait(gap)
    her.click_window_pixel(pixel + offset)
    expect her.misses() == misses + 1
  }

  her.tab.click("Another river")
  pixel = her.window_pixel_of("Stay here")
  her.click_window_pixel(pixel)
  before = her.sight()
  her.tab.pointer_down()
  her.tab.point_at("The river", pixel.x - 200.0, pixel.y)
  her.tab.pointer_up()
  wait(250ms)
  expect her.sight().map != before.map
}

test "a double click or tap on the paper of the whole map only sends the glass there" {
  set_time_limit(120s)
  (width, height, hand, from_cross) =
    each((1280, 800, Hand.mouse, 220.0), (390, 844, Hand.finger, 130.0))
  (once, twice) = (arrive(browser: "once"), arrive(browser: "twice"))
  for her in [once, twice] {
    her.tab.resize(width, height)
    wait(250ms)
    if hand == :mouse { her.tab.press("0") } else { her.tab.tap("Show all") }
  }

  wait(3s)
  pixel = once.window_pixel_of("The river") + Point(from_cross, 0.0)
  before = once.sight()
  once.click_window_pixel(pixel, hand: hand)

  // The glass has to be on its way by the second click.
  twice.tab.set_frame_rate(20)
  wait(250ms)
  twice.double_click_window_pixel(pixel, hand: hand)
  twice.tab.set_frame_rate(4)
  wait(3s)
  expect twice.misses() == 0 and twice.sight() == once.sight() and once.sight() != before
}

test "a double click in the glass is one miss or one mark" {
  set_time_limit(120s)
  her = arrive()
  her.double_click_window_pixel(Point(600.0, 300.0))
  expect her.misses() == 1
  wait(1s)
  her.click_window_pixel(Point(600.0, 300.0))
  expect her.misses() == 2
  her.double_click_window_pixel(Point(522.0, 498.0))
  expect her.message().starts_with("A whirl: Widow’s Wheel.")
}

test "quick clicks on two points mark both" {
  set_time_limit(120s)
  her = arrive()
  her.click_window_pixel(Point(522.0, 498.0))
  wait(150ms)
  her.click_window_pixel(Point(514.0, 403.0))
  expect her.tallies() == ["1 of 4", "1 of 11"]
  expect her.message().starts_with("Widow’s Wheel is charted")
}

test "a double click anywhere on the map does what one click does" {
  set_time_limit(240s)
  twins = Twins(each(Rhythm.quick, Rhythm.shaky))
  (water, land, paper) = (Point(600.0, 300.0), Point(460.0, 160.0), Point(770.0, 400.0))
  (new_point, old_point) = (Point(522.0, 498.0), Point(343.0, 502.0))

  // From here, a shaky second click lands on the button.
  button = twins.once.tab.bounding_box("Zoom in")
  edge = Point(button.x - 8.0, button.y + 25.0)
  for pixel in [water, land, new_point, old_point, paper, edge] { twins.expect_alike_after(pixel) }
}

test "each try is one miss, and a click that's elsewhere or later is another try" {
  set_time_limit(240s)
  hand = each(Hand.mouse, Hand.finger)
  her = arrive()
  var tries = 0
  for (gap, x, y, is_new_try) in [
    (0ms, 0.0, 0.0, true),
    (100ms, 0.0, 0.0, false),
    (100ms, 3.0, 2.0, false),
    (600ms, 0.0, 0.0, true),
    (490ms, -14.0, 14.0, false),
    (600ms, 0.0, 0.0, true),
    (510ms, 0.0, 0.0, true),
    (50ms, 30.0, 0.0, true),
    (50ms, 0.0, 0.0, true),
    (50ms, 0.0, -30.0, true),
  ] {
    wait(gap)
    her.click_window_pixel(Point(600.0 + x, 300.0 + y), hand: hand)
    if is_new_try { tries += 1 }
    expect her.misses() == tries
  }
}

test "a double click drops one leaf" {
  set_time_limit(120s)
  her = arrive()
  place = Point(640.0, -250.0)
  for is_first in [true, false] {
    her.click_place(place)
    wait(250ms)
    expect is_leaf(her.color_of("#water", place + Point(7.0, 2.0))) == is_first
    wait(240ms)
  }
}

test "keys, drags and buttons all count, however quickly they follow a click or each other" {
  set_time_limit(120s)
  var her = arrive()
  her.click_canvas_pixel(middle)
  for _ in 0..2 { her.tab.press("m") }
  expect her.misses() == 3
  her.drag_to(first_whirl)
  her.click_canvas_pixel(middle)
  expect her.tallies() == ["1 of 4", "0 of 11"]
  her.double_click_window_pixel(her.window_pixel_of("Hint"))
  expect (her.notebooks() else "").contains(`"hints":2`)
  her.double_click_window_pixel(her.window_pixel_of("Zoom in"))
  wait(3s)
  expect her.tab.is_disabled("Zoom in")
}

test "a double click on one eddy's button doesn't cast into the next" {
  set_time_limit(120s)
  her = come_back_to([Saved { entries: [0, 1, 2, 3, 6, 7, 13, 14] }])
  expect her.tab.count(css(".cast")) == 2
  her.tab.double_click(css(".chapter-whirl li:first-child .cast"))
  expect her.crossed_off() == ["Otter’s Ladle"] and her.hooks() == "1 hook in hand"
}

// A button that kept its press from `main` would be taken for the last double click's second.
test "each kind of button works after a double click" {
  set_time_limit(120s)
  her = come_back_to([ready_to_cast])
  for button in ["Zoom in", "Cast here", "How to search"] {
    her.double_click_window_pixel(Point(600.0, 300.0))
    wait(1s)
    before = her.sight()
    her.click_window_pixel_and_wait(her.window_pixel_of(button))
    expect her.sight() != before
  }
}

// The notice is drawn outside the page's own markup.
test "a notice can be dismissed after a double click" {
  set_time_limit(120s)
  her = arrive()
  her.tab.set_storage_full(true)
  her.double_click_window_pixel(middle)
  wait(1s)
  her.tab.click("Dismiss")
  expect not her.tab.is_visible("Dismiss")
}
