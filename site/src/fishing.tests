// Fishing for the boot on the page, from freeing a hook to starting again.
import test_tabs { TestColor, css, wait }
import ./river/point { Point }
import ./searcher { Searcher, arrive, pier_nose, pier_tail }

with test_tabs

// The shanks of the hooks on the first river's north pier, south pier and boulder.
const shanks = [Point(294.5, -82.0), Point(294.5, 199.0), Point(1477.5, 112.0)]

// She looks at the north pier through the glass, and at the other rocks on the paper.
fn Searcher.snagged_hooks(edit self) -> List<Bool> {
  var seen = List<Bool>()
  for (shank, center) in [
    (shanks[0], Point(400.0, -160.0)),
    (shanks[1], Point(400.0, -160.0)),
    (shanks[2], Point(1100.0, 0.0)),
  ] {
    if center != @center { @drag_to(center) }
    wait(250ms)
    seen.push(@color_of("#water", shank) == TestColor { r: 31, g: 78, b: 121, a: 255 })
  }

  seen
}

test "a pier's last point frees its hook, once" {
  set_time_limit(240s)
  var her = arrive()
  expect her.snagged_hooks() == [true, true, true]
  for _ in 0..2 { her.mark(pier_nose) }
  expect her.hooks() == "0 hooks in hand"
  her.mark(pier_tail)
  expect her.message().ends_with("That frees the hook that was snagged on the pier.")
  expect her.hooks() == "1 hook in hand" and her.snagged_hooks() == [false, true, true]
  her.mark(pier_tail)
  her.tab.reload()
  expect her.hooks() == "1 hook in hand"
}
