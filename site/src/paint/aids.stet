// What helps a searcher who's stuck: the leaves that her misses drop, and a hint's ring.
import browser
import ../river/river { River }
import ../search/foam { Speck, leaf_lifetime }
import ../search/hint { Hint }
import ./drawing { Pen, circle, fill, ink, line, stroke }

pub fn paint_leaf(pen: Pen, leaf: Speck) {
  pen.save()
  pen.global_alpha = min(leaf_lifetime - leaf.age, 1.0)
  stroke(pen, line(leaf.tail), "rgb(255 170 90 / 0.75)", 1.8)
  pen.translate(leaf.body.at.x, leaf.body.at.y)
  pen.rotate(leaf.age * 0.6)
  blade = Path2D("M-8 0Q-1-10 10 0Q-1 10-8 0ZM-12 0H5")
  fill(pen, blade, "#f0993e")
  stroke(pen, blade, "#7a3c12", 1.0)
  pen.restore()
}

pub fn paint_hint(pen: Pen, shown: Hint, river: River) {
  ring = circle(shown.center(river), shown.radius())
  pen.save()
  pen.set_line_dash([7.0, 9.2])
  stroke(pen, ring, ink, 5.0)
  stroke(pen, ring, "#fff3c4", 3.0)
  pen.restore()
}
