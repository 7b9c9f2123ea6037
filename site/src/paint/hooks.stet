// The hooks that are still snagged on their rocks, and one that's being cast.
import browser
import ../river/point { Point }
import ../river/river { River }
import ../search/camera { Camera }
import ../search/fishing { Splash, splash_lifetime }
import ../search/labels { snag_on }
import ../search/logbook { Logbook }
import ./drawing { Pen, circle, enlarged, ink, line, paper, stroke }

// An SVG path, which reaches no more than 15 each way from the origin.
pub const outline = "M6-8A3 3 0 0 1 6-14A3 3 0 0 1 6-8V7A6.5 6.5 0 0 1-7 7V-1L-3 3"
const eye = Point(6.0, -14.0)
pub const steel: Literal = "#1f4e79"

pub fn paint_snagged(pen: Pen, river: River, logbook: Logbook, camera: Camera) {
  for index, rock in river.current.rocks {
    if logbook.has_freed(river, index) { continue }
    enlarged(pen, snag_on(rock), camera.symbol_size(), () => paint_hook(pen))
  }
}

// The hook drops on its line, lies in the water while the ripples spread, and is reeled in.
pub fn paint_cast(pen: Pen, splash: Splash, camera: Camera) {
  (falling, rising) = (1.0 - splash.age / 0.25, 1.0 - (splash_lifetime - splash.age) / 0.7)
  hook = Point(0.3, -1.0) * (160.0 * max(max(falling, rising), 0.0))
  enlarged(pen, splash.at, camera.symbol_size(), () => {
    for delay in [0.25, 0.55, 0.85] {
      spread = (splash.age - delay) / 1.5
      if not (0.0 < spread < 1.0) { continue }
      pen.global_alpha = 1.0 - spread
      stroke(pen, circle(Point {}, 80.0 * spread.sqrt()), steel, 5.0)
      stroke(pen, circle(Point {}, 80.0 * spread.sqrt()), "#ffffff", 3.0)
    }

    pen.global_alpha = min(1.0 - rising, 1.0)
    fishing_line = line([hook + eye, Point(0.3, -1.0) * 4000.0])
    stroke(pen, fishing_line, ink, 2.4)
    stroke(pen, fishing_line, paper, 1.2)
    enlarged(pen, hook, 1.0, () => paint_hook(pen))
  })
}

fn paint_hook(pen: Pen) {
  stroke(pen, Path2D(outline), paper, 6.5)
  stroke(pen, Path2D(outline), steel, 3.0)
}
