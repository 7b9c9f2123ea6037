// Plays the page as a person would, with the pointer.
//
// A place is in the river's units. A canvas pixel is counted from the map's top left corner, and a
// window pixel from the window's.
import test_tabs { BrowserTab, TestColor, css, open_tab, wait }
import ../river/point { Point }
import ../river/river { Choice, generate }
import ../search/shelf { read_shelf }
import ./colors { boot_red, flag_red }
import ./fixtures { Saved, text_of }
import ./places { last_whirl, opening_place }

// The middle of the canvas, in pixels. At the usual size of window, a pixel is one of the river's
// units.
pub const middle = Point(460.0, 400.0)

// She keeps her own reckoning of where the glass is, so that tests don't lean on the page's camera.
pub data Searcher { tab: BrowserTab, center: Point = opening_place }

pub fn arrive(address: Str = "/", browser: Str = "tab") -> Searcher {
  tab = open_tab(address, browser: browser)
  tab.set_frame_rate(4)
  wait(500ms)
  Searcher { tab }
}

// Opens the page in a browser that already has these logbooks.
pub fn come_back_to(logbooks: [Saved], address: Str = "/") -> Searcher {
  her = arrive(address: address)
  her.keep(logbooks)
  her.tab.reload()
  wait(500ms)
  her
}

// Saves these in place of all her logbooks, as another tab would.
pub fn Searcher.keep(self, logbooks: [Saved], is_heard: Bool = true) {
  @tab.store(:unsent, "logbooks", text_of(logbooks), is_heard: is_heard)
}

pub fn Searcher.canvas_pixel_of(self, place: Point) -> Point { place - @center + middle }

pub fn Searcher.click_place(self, place: Point) { @click_canvas_pixel(@canvas_pixel_of(place)) }

pub fn Searcher.click_canvas_pixel(self, pixel: Point) {
  @tab.point_at("The river", pixel.x, pixel.y)
  @tab.pointer_down()
  @tab.pointer_up()
}

pub type Hand = mouse | finger

// Clicks or taps whatever is there, even a button or a dialog.
pub fn Searcher.click_window_pixel(self, pixel: Point, hand: Hand = :mouse) {
  top = if @tab.count(css("dialog[open]")) > 0 { css("dialog[open]") } else { css("html") }
  box = @tab.bounding_box(top)
  (x, y) = (pixel.x - box.x, pixel.y - box.y)
  match hand {
    :mouse => {
      @tab.point_at(top, x, y)
      @tab.pointer_down()
      @tab.pointer_up()
    }
    :finger => {
      @tab.finger_down(top, x, y)
      @tab.finger_up()
    }
  }
}

pub fn Searcher.double_click_window_pixel(self, pixel: Point, hand: Hand = :mouse) {
  @click_window_pixel(pixel, hand: hand)
  wait(150ms)
  @click_window_pixel(pixel, hand: hand)
}

// Clicks, and waits until the view has settled and another click is no double one.
pub fn Searcher.click_window_pixel_and_wait(self, pixel: Point) {
  @click_window_pixel(pixel)
  wait(2s)
}

// The middle of an element.
pub fn Searcher.window_pixel_of(self, target: Str) -> Point {
  box = @tab.bounding_box(target)
  Point(box.x + box.width / 2.0, box.y + box.height / 2.0)
}

pub fn Searcher.drag_to(edit self, place: Point) {
  if place.distance_to(@center) > 380.0 {
    @drag_to((place + @center) / 2.0)
    return @drag_to(place)
  }

  shift = Point((place.x - @center.x).round(), (place.y - @center.y).round())
  @tab.point_at("The river", middle.x, middle.y)
  @tab.pointer_down()
  @tab.point_at("The river", middle.x - shift.x, middle.y - shift.y)
  @tab.pointer_up()
  @center += shift
}

pub fn Searcher.mark(edit self, place: Point) {
  if place.distance_to(@center) > 200.0 { @drag_to(place) }
  @click_place(place)
}

pub fn Searcher.mark_points(edit self, ids: [Int], choice: Choice = Choice {}) {
  points = generate(choice).points
  for id in ids { @mark(points[id].at) }
}

pub fn Searcher.hold(self, key: Str) {
  @tab.key_down(key)
  for _ in 0..5 { @tab.key_repeat(key) }
  @tab.key_up(key)
}

pub fn Searcher.open_list(self) {
  @tab.click("Another river")
  wait(500ms)
}

// A river's line in that list.
pub fn line_of(name: Str) -> Text { css(".line", showing: name) }

pub fn Searcher.message(self) -> Text { @tab.texts(css(".message"))[0] }

pub fn Searcher.tallies(self) -> List<Text> { @tab.texts(css(".chapter h2 span")) }

pub fn Searcher.hooks(self) -> Text { @tab.texts(css(".hooks"))[0] }

pub fn Searcher.ending(self) -> List<Text> { @tab.texts(css(".ending p")) }

pub fn Searcher.crossed_off(self) -> List<Text> { @tab.texts(css(".ruled-out b")) }

pub fn Searcher.notebooks(self) -> Text? { @tab.stored(:unsent, "logbooks") }

// The misses that are saved, on all her rivers.
pub fn Searcher.misses(self) -> Int {
  shelf = read_shelf(@notebooks() else return 0) else panic("the logbooks can't be read")
  shelf.values().sum(logbook => Int(logbook.misses))
}

pub fn Searcher.color_of(self, canvas: Str, place: Point) -> TestColor {
  pixel = @canvas_pixel_of(place)
  @tab.color_at(css(canvas), pixel.x, pixel.y)
}

// Watches one spot of the boot's circuit on the first river, for two laps.
pub fn Searcher.sees_boot(self) -> Bool {
  for _ in 0..32 {
    wait(250ms)
    color = @color_of("#water", last_whirl + Point(0.0, 32.0))
    if color == boot_red { return true }
  }

  false
}

pub fn Searcher.sees_flag(self) -> Bool {
  @color_of("#water", last_whirl + Point(68.0, 100.0)) == flag_red
}
