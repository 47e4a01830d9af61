import ../rules/dives { dives }
import ../rules/tour { tour_of }

test "the diver never cuts a corner through rock" {
  cave = dives[each(0, 5, 7)].cave()
  tour = tour_of(cave)
  for tenths in 0..=10 * (tour.size - 1) {
    expect is_water(cave, position(cave.puzzle.grid, tour, F64(tenths) / 10.0))
  }
}

test "the beam is stopped by the first rock that it meets" {
  // From B1 in the first dive, the rock at B2 begins 50 units to the south.
  beam = cast_beam(dives[0].cave(), Point { x: 150.0, y: 50.0 }, tau / 4.0)
  expect beam[1..].all(end => 100.0 < end.y < 130.0)
}
