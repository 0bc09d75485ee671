import random
import ./character { Character }
import ./geometry { Cuboid }
import ./model { person }
import ./walkable

// README.md's rule for placing a character, on boxes that are in the same units as the body.
fn expected_frame(body: Cuboid, boxes: [Cuboid]) -> Frame {
  var slot = 0, moved = List<Int>()
  for turn, box in boxes {
    if body.hides(box) { slot = turn + 1 }
  }

  for turn, box in boxes[..slot] {
    if box.hides(body) or moved.any(other => box.hides(boxes[other])) { moved.push(turn) }
  }

  Frame { slot, moved }
}

fn painted(frame: Frame, body: Cuboid, boxes: [Cuboid]) -> List<Cuboid> {
  staying = List.filled_by(frame.slot, turn => turn).filter(turn => not frame.moved.has(turn))
  staying.map(turn => boxes[turn])
    + [body]
    + frame.moved.map(turn => boxes[turn])
    + boxes[frame.slot..]
}

// Returns the frames for the positions where the character can stand.
fn try_some_positions(seed: u64) -> List<Frame> {
  var rng = random.new(seed), frames = List<Frame>()
  objects = model.jumble(seed, 7, 40)
  character = Character {
    width: 1 + rng.below(2),
    depth: 1 + rng.below(2),
    height: 1 + rng.below(3),
  }

  drawing = walkable.cut_for(order.arrange(objects), [character])
  whole = objects.map(box => model.scaled(box, 4))
  boxes = drawing.screen.boxes.map(box => model.scaled(box, 4))
  for _ in 0..200 {
    (x, y, z) = (rng.below(48) - 12, rng.below(48) - 12, rng.below(2) * rng.below(8))
    (figure, body) = (Figure(character, x, y, z, 4), model.body_in_quarters(character, x, y, z))
    if whole.find_where(box => box.shares_space_with(body)) is some(object) {
      expect compose(drawing, figure) fails Misstep.inside(object)
    } else if not model.can_stand(body, whole) {
      expect compose(drawing, figure) fails Misstep.unsupported
    } else {
      frame = compose(drawing, figure)
      expect frame == expected_frame(body, boxes)
      order = painted(frame, body, boxes)
      for turn, far in order { expect not order[turn + 1..].any(near => far.hides(near)) }
      frames.push(frame)
    }
  }

  frames
}

test "a frame follows the rule and looks right, wherever the character can stand" (seed: u64) {
  set_time_limit(120s)
  _ = try_some_positions(seed)
}

test "those frames do have the character first, and several pieces that move" {
  frames = List.filled_by(10, seed => try_some_positions(u64(seed))).join([])
  expect frames.any(frame => frame.slot == 0) and frames.any(frame => frame.moved.size > 2)
}

test "the object that it's inside is the first in the scene, and not the first drawn" {
  drawing = order.arrange([Cuboid(1, 0, 0, 1, 1, 1), Cuboid(0, 0, 0, 1, 1, 1)])
  expect compose(drawing, Figure(person, 2, 0, 0, 4)) fails Misstep.inside(0)
}
