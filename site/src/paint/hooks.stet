// The hooks that are still snagged on their rocks.
import browser
import ../river/point { Point }
import ../river/river { River }
import ../search/camera { Camera }
import ../search/logbook { Logbook }
import ./drawing { Pen, enlarged, paper, stroke }

// An SVG path, which reaches no more than 15 each way from the origin.
pub const outline = "M6-8A3 3 0 0 1 6-14A3 3 0 0 1 6-8V7A6.5 6.5 0 0 1-7 7V-1L-3 3"
pub const steel: Literal = "#1f4e79"

// The bridge hides the middle of a pier, so its hook is this far upstream.
const clear_of_the_bridge = Point(-52.0, 0.0)

pub fn paint_snagged(pen: Pen, river: River, logbook: Logbook, camera: Camera) {
  for index, rock in river.current.rocks {
    if logbook.has_freed(river, index) { continue }
    at = rock.shape.center + if rock.is_pier { clear_of_the_bridge } else { Point {} }
    enlarged(pen, at, camera.symbol_size(), () => paint_hook(pen))
  }
}

fn paint_hook(pen: Pen) {
  stroke(pen, Path2D(outline), paper, 6.5)
  stroke(pen, Path2D(outline), steel, 3.0)
}
