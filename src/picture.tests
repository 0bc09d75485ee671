import ./report { Interval }

test "a place's patch is the ground that the character covers" {
  side = Interval { first: 0, last: 1, includes_first: each(true, false), includes_last: true }
  slant = Interval { first: 0, last: 0, includes_first: true, includes_last: true }
  place = ReportedPlace { x: side, y: side, x_minus_y: slant, z: 5 }
  expect footprints(place, Character { width: 2, depth: 1, height: 9 })
    == [(0, 0), (2, 0), (3, 1), (3, 2), (1, 2), (0, 1)].map(
      ((across, down)) => project(across, down, 5)
    )
}

test "the patch of a place with no slanted side is a rectangle, with the ghost at its far corner" {
  x = Interval { first: 1, last: 2, includes_first: false, includes_last: false }
  y = Interval { first: 4, last: 4, includes_first: true, includes_last: true }
  place = ReportedPlace { x, y, x_minus_y: none, z: 5 }
  shapes = red_patches(place, Character { width: 2, depth: 1, height: 9 }, "")
  expect shapes[0].corners == [(1, 4), (4, 4), (4, 4), (4, 5), (1, 5), (1, 5)].map(
    ((across, down)) => project(across, down, 5)
  )

  ghost = Bounds { x: 1, y: 4, z: 5, width: 2, depth: 1, height: 9 }
  expect shapes[1..].map(shape => shape.corners) == faces(ghost).map(face => face.0)
}

// Everything on a line of sight is painted at one point.
expect project(3, 1, 2) == project(10, 8, 9)
