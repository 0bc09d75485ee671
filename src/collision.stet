// Finds the first box that shares space with an earlier one.
import ./geometry { Cuboid }
import ./screen { Screen }

// Two boxes share space. `first` is the one that was given earlier.
pub data Collision { first: Int, second: Int }

// Of all the collisions, this returns the one with the earliest `second`, and then `first`.
pub fn find_first(boxes: [Cuboid]) -> Collision? {
  screen = Screen(copy boxes)
  for second, box in boxes {
    earlier = screen.overlapping_before(box.outline(), second)
      .filter(other => box.shares_space_with(boxes[other]))
    if earlier.min() is some(first) { return Collision { first, second } }
  }

  none
}
