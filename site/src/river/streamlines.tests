import ./river { Choice }

test "each eddy has three circuits round its whirl, and each stream runs the whole way" {
  made = river.generate(Choice { number: each(1..=10), length: :medium })
  for found in made.eddies {
    circuits = around(made.current, found)
    expect circuits.size == 3
    expect circuits.all(
      it => it.encloses(found.center) and it.points.all(at => found.rim.encloses(at))
    )
  }

  ends = down_the_river(made.current).filter_map(it => it.points.last())
  expect ends.size == 44 and ends.all(end => end.x >= made.current.length)

  // Streams that had crossed would arrive in another order.
  expect ends == ends.sorted_by(end => end.y)
}
