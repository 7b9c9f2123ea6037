import ../river/river { Choice, generate }
import ../river/samples { canal, canal_with_rock }

fn count_near(foam: Foam, place: Point) -> Int {
  foam.specks.count(speck => speck.body.at.distance_to(place) < 100.0)
}

test "foam fills the glass at once, and goes where the glass goes" {
  var foam = Foam()
  foam.advance(canal(), Camera { center: Point(200.0, 0.0) }, 0.016)
  expect 80 < count_near(foam, Point(200.0, 0.0)) < 100 and count_near(foam, Point(800.0, 0.0)) == 0
  foam.advance(canal(), Camera { center: Point(800.0, 0.0) }, 0.016)
  expect 80 < count_near(foam, Point(800.0, 0.0)) < 100 and count_near(foam, Point(200.0, 0.0)) == 0
}

test "a speck goes at the water's speed, and its tail lies behind it" {
  var speck = speck_at(canal(), Point(100.0, 0.0)) else panic("that's water")
  speck.drift(canal(), 2.0, 3)
  expect speck.tail.map(point => point.x.round()) == [154.0, 157.0, 160.0]
}

test "neither specks nor their tails touch a rock, and they don't pile up" {
  var foam = Foam()
  for _ in 0..40 {
    foam.advance(canal_with_rock(), Camera { center: Point(500.0, 0.0) }, 0.25)
    expect 800 < foam.specks.size < 1300
    expect foam.specks.all(it => it.tail.all(point => point.distance_to(Point(500.0, 0.0)) > 50.0))
  }
}

// A tail once skipped the steps that took its speck round the nose of a pier.
test "the tail of a leaf that hugs a pier doesn't cut into it" {
  current = generate(Choice {}).current
  var leaf = speck_at(current, Point(253.8, each(-96.2, -96.0, -95.8))) else panic("that's water")
  for _ in 0..720 { leaf.drift(current, 1.0 / 60.0, leaf_tail_size) }
  expect leaf.body.at.x > current.rocks[0].shape.center.x and leaf.tail.size <= leaf_tail_size
  path = leaf.tail + [leaf.body.at]
  for i in 1..path.size { expect current.is_clear(path[i - 1], path[i]) }
}

// Whatever keeps to one level never crosses a border.
test "on a generated river, each speck's tail lies along the current" (choice: Choice) {
  current = generate(choice).current
  camera = Camera { center: current.rocks[current.rocks.size - 1].shape.center }
  var foam = Foam()
  for seconds in [0.0, 0.016, 0.25, 0.25, 0.1, 0.25] { foam.advance(current, camera, seconds) }
  expect foam.specks.count(speck => speck.tail.size > 3) > 300
  for speck in foam.specks {
    expect current.level(speck.body.at).value.is_near(current.level(speck.tail[0]).value, 1.0)
    for i in 1..speck.tail.size {
      stride = speck.tail[i] - speck.tail[i - 1]
      velocity = current.velocity(speck.tail[i] - stride / 2.0)
      expect stride.dot(velocity) > 0.0
    }
  }
}
