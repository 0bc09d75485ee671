import ./model { person, pinwheel, rail_and_post }

test "a cut replaces a piece with its halves, and is recorded" {
  var parts = Dissection(pinwheel, Faces([]))
  plane = Plane { axis: :x, at: 1 }
  parts.cut(0, plane, [0, 1, 2])
  parts.arrange([0, 2, 1, 3])
  expect parts.pieces == [
    Piece { object: 0, box: Cuboid(0, 1, 0, 1, 1, 1) },
    Piece { object: 2, box: pinwheel[2] },
    Piece { object: 1, box: pinwheel[1] },
    Piece { object: 0, box: Cuboid(1, 1, 0, 2, 1, 1) },
  ]
  expect parts.cuts
    == [Cut { piece: Piece { object: 0, box: pinwheel[0] }, plane, cycle: [0, 1, 2] }]
}

test "only a real cycle is a reason to cut" {
  expect is_cycle([1, 2, 0], pinwheel)
  expect not is_cycle([2, 1, 0], pinwheel)
  expect not is_cycle([0, 1], pinwheel)
  expect not is_cycle([0], pinwheel)
  expect not is_cycle([], pinwheel)
}

test "only a real cycle with the character is a reason to cut for it" {
  cut = CharacterCut {
    piece: Piece { object: 0, box: rail_and_post[0] },
    plane: Plane { axis: :y, at: 1 },
    character: person,
    figure: Figure(person, 6, 5, 0, 4),
    chain: [1, 0],
  }

  expect has_a_cycle(cut, rail_and_post)
  expect not has_a_cycle(CharacterCut { ..cut, figure: Figure(person, 4, 4, 0, 4) }, rail_and_post)
  expect not has_a_cycle(
    CharacterCut { ..cut, chain: each([], [0], [1], [0, 1], [1, 1, 0]) },
    rail_and_post,
  )
}
