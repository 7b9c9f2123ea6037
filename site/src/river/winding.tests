import ./samples { canal, canal_with_rock, canal_with_swirl, somewhere }

expect kind_of([:southeast, :southwest, :southwest, :northwest, :northeast]) == :whirl
expect kind_of([:southeast, :northeast, :northwest, :southwest]) == :divide
expect kind_of([:southeast, :southwest, :northwest, :southwest]) is none
expect kind_of([:southeast, :northwest]) is none
expect kind_of([]) is none

test "a swirl has a whirl and a dividing point, whichever way the water runs" {
  var current = canal_with_swirl()
  if each(false, true) {
    current.discharge *= -1.0
    current.swirls[0].height *= -1.0
  }

  expect classify(current, Point(500.0, 25.86)) == :whirl
  expect classify(current, Point(500.0, 154.66)) == :divide
  expect classify(current, Point(500.0, 90.0)) is none
}

test "the nose and the tail of a rock are dividing points, and its side isn't" {
  expect classify(canal_with_rock(), Point(450.0, 0.0)) == :divide
  expect classify(canal_with_rock(), Point(550.0, 0.0)) == :divide
  expect classify(canal_with_rock(), Point(500.0, 50.0)) is none
}

test "running water is neither" (x: u8, y: u8) { expect classify(canal(), somewhere(x, y)) is none }
