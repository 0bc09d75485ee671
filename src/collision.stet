// Finds the first box that shares space with an earlier one.
import ./geometry { Cuboid, share_a_cell }
import ./screen { Screen }

// Two boxes share space. `first` is the one that was given earlier.
pub data Collision { first: Int, second: Int }

pub fn find_first(boxes: [Cuboid]) -> Collision? {
  claim (result is none) == are_apart(boxes)
  claim if result is some(pair) { is_first(pair, boxes) }

  screen = Screen(copy boxes)
  for second, box in boxes {
    earlier = screen.overlapping_before(box.outline(), second)
      .filter(other => box.shares_space_with(boxes[other]))
    if earlier.min() is some(first) { return Collision { first, second } }
  }

  none
}

// No two of the boxes share space.
pub spec fn are_apart(boxes: [Cuboid]) -> Bool {
  every second in 0..boxes.size {
    every first in 0..second { not share_a_cell(boxes[first], boxes[second]) }
  }
}

// `second` is the earliest box that shares space with one before it, and `first` is the earliest
// that it shares space with.
pub spec fn is_first(pair: Collision, boxes: [Cuboid]) -> Bool {
  0 <= pair.first < pair.second < boxes.size
    and share_a_cell(boxes[pair.first], boxes[pair.second])
    and are_apart(boxes[..pair.second])
    and every earlier in 0..pair.first { not share_a_cell(boxes[earlier], boxes[pair.second]) }
}
