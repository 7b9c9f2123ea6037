import ../river/samples { canal, canal_with_rock }

fn count_near(foam: Foam, place: Point) -> Int {
  foam.specks.count(speck => speck.body.at.distance_to(place) < 100.0)
}

test "foam fills the glass at once, and goes where the glass goes" {
  var foam = Foam()
  foam.advance(canal(), Camera { center: Point(200.0, 0.0) }, 0.016)
  expect 80 < count_near(foam, Point(200.0, 0.0)) < 100 and count_near(foam, Point(800.0, 0.0)) == 0
  foam.advance(canal(), Camera { center: Point(800.0, 0.0) }, 0.016)
  expect 80 < count_near(foam, Point(800.0, 0.0)) < 100 and count_near(foam, Point(200.0, 0.0)) == 0
}

test "a speck goes at the water's speed, and its tail lies behind it" {
  var speck = speck_at(canal(), Point(100.0, 0.0)) else panic("that's water")
  speck.drift(canal(), 2.0, 3)
  expect speck.tail.map(point => point.x.round()) == [154.0, 157.0, 160.0]
}

test "neither specks nor their tails touch a rock, and they don't pile up" {
  var foam = Foam()
  for _ in 0..40 {
    foam.advance(canal_with_rock(), Camera { center: Point(500.0, 0.0) }, 0.25)
    expect 800 < foam.specks.size < 1300
    expect foam.specks.all(it => it.tail.all(point => point.distance_to(Point(500.0, 0.0)) > 50.0))
  }
}
