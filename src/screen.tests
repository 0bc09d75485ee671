import random

test "a search finds what comparing with every box finds" (seed: u64, count: u8) {
  var rng = random.new(seed)
  boxes = List.filled_by(
    Int(count),
    _ => Cuboid(
      rng.below(40),
      rng.below(40),
      rng.below(9),
      1 + rng.below(9),
      1 + rng.below(9),
      1 + rng.below(9),
    ),
  )
  screen = Screen(boxes)
  for box in boxes {
    var expected = List<Int>()
    for id, other in boxes {
      if other.outline().overlaps(box.outline()) { expected.push(id) }
    }

    expect screen.overlapping(box.outline()).sorted() == expected

    end = rng.below(boxes.size + 1)
    expect screen.overlapping_before(box.outline(), end).sorted() == expected.filter(id => id < end)
  }
}

test "the check of an order notices any two boxes of a tower that are swapped" {
  var tower = List.filled_by(40, z => Cuboid(0, 0, z, 1, 1, 1))
  expect Screen(tower).is_back_to_front()
  swapped = each(0..39)
  tower.swap(swapped, swapped + 1)
  expect not Screen(tower).is_back_to_front()
}

expect Screen([]).is_back_to_front()
