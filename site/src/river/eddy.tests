import ./samples { canal_with_rock, canal_with_swirl, crooked_reach, somewhere }

fn eddies_of(current: Current) -> List<Eddy> { find_all(current, still.find_all(current)) }

expect eddies_of(canal_with_rock()).is_empty()
expect eddies_of(canal_with_swirl()).map(it => (it.is_clockwise, it.corners.size)) == [(true, 1)]
expect eddies_of(crooked_reach()).map(it => (it.is_clockwise, it.corners.size)) == [(false, 2)]

test "what's dropped inside the rim stays, and what's dropped outside is swept away" {
  current = each(canal_with_swirl(), crooked_reach())
  rim = eddies_of(current)[0].rim
  for x in 0..250 by 13 {
    for y in 0..250 by 13 {
      start = somewhere(u8(x), u8(y))
      var leaf = drifter.drop(current, start) else continue
      leaf.drift(current, 120.0)
      expect rim.encloses(start) == (leaf.at.x < 1000.0)
    }
  }
}
