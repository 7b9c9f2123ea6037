import ../river/point { Point }
import ../river/river { Choice, generate }

// A thing's picture reaches 15 each way, so its corners and their outline reach about 23.
fn is_clear_of_shores(current: Current, at: Point) -> Bool {
  List.filled_by(13, i => at + Point.toward(F64(i) / 2.0) * 23.0).all(it => current.is_water(it))
}

test "each thing keeps moving in its own eddy, clear of rocks and of the boot" {
  made = generate(Choice { number: each(1..=10), length: :long })
  hiding_place = made.choice.number
  var flotsam = Flotsam(made, hiding_place)
  for _ in 0..240 {
    before = flotsam
    flotsam.advance(made.current, 0.25)
    for i, thing in flotsam.things {
      expect made.eddies[i].rim.encloses(thing.at) and is_clear_of_shores(made.current, thing.at)
      expect thing.at.distance_to(before.things[i].at) > 1.0
    }

    expect made.eddies[hiding_place].rim.encloses(flotsam.boot.at)
    expect flotsam.boot.at.distance_to(flotsam.things[hiding_place].at) > 30.0
  }
}

test "the things and the boot move just as the water under them does" (choice: Choice) {
  made = generate(choice)
  var flotsam = Flotsam(made, choice.number % made.eddies.size)
  for _ in 0..300 {
    before = flotsam.things + [flotsam.boot]
    flotsam.advance(made.current, 0.02)
    for i, thing in flotsam.things + [flotsam.boot] {
      water = made.current.velocity((before[i].at + thing.at) / 2.0)
      expect ((thing.at - before[i].at) / 0.02).distance_to(water) < 0.01 * water.length()
    }
  }
}
