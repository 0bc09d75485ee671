import ./model

const cube = Cuboid(0, 0, 0, 1, 1, 1)

test "a cube hides the one below it, and the one straight behind it at any distance" {
  expect cube.hides(Cuboid(0, 0, -1, 1, 1, 1))
  expect cube.hides(Cuboid(-900, -900, -900, 1, 1, 1))
  expect not cube.hides(Cuboid(0, 0, 1, 1, 1, 1))
}

test "outlines that only touch don't overlap" {
  expect not cube.outline().overlaps(Cuboid(1, -1, 0, 1, 1, 1).outline())
  expect not cube.outline().overlaps(Cuboid(0, 0, 2, 1, 1, 1).outline())
}

test "hiding agrees with the model, for every small box near another" {
  fixed = each(cube, Cuboid(0, 0, 0, 3, 1, 2))
  (width, depth, height) = each((1, 1, 1), (1, 3, 1), (2, 1, 3))
  for (x, y, z) in model.cells(Cuboid(-4, -4, -4, 9, 9, 9)) {
    moved = Cuboid(x, y, z, width, depth, height)
    expect moved.shares_space_with(fixed) == model.share_a_cell(moved, fixed)
    if not moved.shares_space_with(fixed) {
      expect moved.hides(fixed) == model.is_in_front(model.picture(moved), model.picture(fixed))
    }
  }
}

expect Cuboid(0, 1, 2, 3, 4, 5).split(Plane { axis: :y, at: 2 })
  == (Cuboid(0, 1, 2, 3, 1, 5), Cuboid(0, 2, 2, 3, 3, 5))

test "a box hides the near part of another just if the cut is short of its shadow's edge" {
  near = Cuboid(0, 0, 0, 2, 1, 3)
  for (x, y, z) in model.cells(Cuboid(-6, -6, -6, 8, 8, 8)) {
    far = Cuboid(x, y, z, 3, 3, 3)
    if near.shares_space_with(far) or not near.hides(far) { continue }
    for axis in Axis.all {
      for at in far.along(axis).low + 1..far.along(axis).high {
        part = far.split(Plane { axis, at }).1
        expect model.is_in_front(model.picture(near), model.picture(part))
          == (at < near.edge_of_shadow(far, axis).at)
      }
    }
  }
}
