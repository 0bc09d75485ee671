import ./model

fn holds(zone: Zone?, x: Int, y: Int) -> Bool { zone is some(it) and model.is_in_zone(it, x, y) }

test "the zones agree with the model all around a box" {
  character = Character { width: 2, depth: 1, height: 3 }
  box = Cuboid(0, 1, 0, 1, 3, 2)
  for (x, y, z) in model.cells(Cuboid(-8, -8, -5, 17, 17, 10)) {
    body = character.at(x, y, z)
    expect holds(character.over(box), 4 * x, 4 * y)
      == model.share_a_cell(character.at(x, y, 0), box)

    is_inside = model.share_a_cell(body, box)
    (own, other) = (model.picture(body), model.picture(box))
    expect holds(character.in_front_of(box, z), 4 * x, 4 * y)
      == (is_inside or model.is_in_front(own, other))
    expect holds(character.behind(box, z), 4 * x, 4 * y)
      == (is_inside or model.is_in_front(other, own))
  }
}

test "between cells, they agree with the same boxes on a finer grid" {
  character = Character { width: 2, depth: 1, height: 3 }
  box = Cuboid(0, 1, 0, 1, 3, 2)
  fine = model.scaled(box, 4)
  for (x, y, z) in model.cells(Cuboid(-32, -32, -5, 65, 65, 10)) {
    body = model.body_in_quarters(character, x, y, z)
    expect holds(character.over(box), x, y)
      == model.body_in_quarters(character, x, y, 0).shares_space_with(fine)
    expect holds(character.in_front_of(box, z), x, y) == body.hides(fine)
    expect holds(character.behind(box, z), x, y) == fine.hides(body)
  }
}

test "a size is three lengths" {
  expect Character.read("16x8x32") == Character { width: 16, depth: 8, height: 32 }
  expect Character.read(each("", "1x1", "1x1x2x3", "1x0x2", "1x1x-2", "1x1x1000000000000001"))
    is none
}
