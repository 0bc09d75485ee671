import ./report { Interval }

test "a place's mark is the ground that the character covers" {
  side = Interval { first: 0, last: 1, includes_first: each(true, false), includes_last: true }
  slant = Interval { first: 0, last: 0, includes_first: true, includes_last: true }
  place = Place { x: side, y: side, x_minus_y: slant, z: 5 }
  expect footprints(place, Character { width: 2, depth: 1, height: 9 })
    == [(0, 0), (2, 0), (3, 1), (3, 2), (1, 2), (0, 1)].map(
      ((across, down)) => project(across, down, 5)
    )
}

// Everything on a line of sight is painted at one point.
expect project(3, 1, 2) == project(10, 8, 9)
