import ./zone { Range }

test "a place's mark is the ground that the character covers" {
  (x, y) = (Range { first: 0, last: 1 }, Range { first: 0, last: 1 })
  place = Place { x, y, x_minus_y: Range { first: 0, last: 0 }, z: 5 }
  expect footprints(place, Character { width: 2, depth: 1, height: 9 })
    == [(0, 0), (2, 0), (3, 1), (3, 2), (1, 2), (0, 1)].map(
      ((across, down)) => project(across, down, 5)
    )
}

// Everything on a line of sight is painted at one point.
expect project(3, 1, 2) == project(10, 8, 9)
