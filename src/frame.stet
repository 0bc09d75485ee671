// Says how to draw the character at one position.
import ./character { Body, is_behind, is_in_front, shares_space }
import ./dissection { Piece }
import ./figure { Figure, body_of }
import ./geometry { Cuboid, is_back_to_front }
import ./order { Drawing }
import ./standing { Turns, can_stand, hides_earlier, is_caught, leads_to, looks_right, must_follow }

// The character is drawn after the first `slot` pieces, except that those whose turns are in
// `moved` are put off until just after it.
pub data Frame { slot: Int, moved: List<Int> }

// Why the character can't stand somewhere. `object` is the first that it's inside.
pub type Misstep = inside(object: Int) | unsupported

pub fn compose(drawing: Drawing, figure: Figure) -> Frame {
  claim succeeds == can_stand(body_of(figure), drawing.screen.boxes)
  claim if fails Misstep(misstep) {
    is_the_reason(misstep, body_of(figure), drawing.parts.pieces)
  }

  claim if succeeds {
    follows_the_rule(result, body_of(figure), drawing.screen.boxes)
  }

  screen = drawing.screen
  if not figure.can_stand(screen) {
    inside = drawing.parts.pieces.filter(piece => figure.shares_space_with(piece.box))
    fail if inside.map(piece => piece.object).min() is some(object) {
      Misstep.inside(object)
    } else {
      Misstep.unsupported
    }
  }

  slot = count_to_last_hidden(figure, screen.boxes)
  var moved = Set<Int>()
  for turn in 0..slot {
    invariant is_rising(moved.keys())
    invariant every other: Int {
      moved.has(other)
        == (0 <= other < turn and has_to_move(other, moved.keys(), body_of(figure), screen.boxes))
    }

    if figure.is_hidden_by(screen.boxes[turn])
        or not moved.is_empty() and screen.hidden_behind(turn).any(hidden => moved.has(hidden)) {
      _ = moved.add(turn)
    }
  }

  Frame { slot, moved: moved.keys() }
}

fn count_to_last_hidden(figure: Figure, boxes: [Cuboid]) -> Int {
  claim is_the_slot(result, body_of(figure), boxes)

  for turn, box in reverse boxes {
    if figure.hides(box) { return turn + 1 }
  }

  0
}

pub spec fn is_the_reason(misstep: Misstep, body: Body, pieces: [Piece]) -> Bool {
  :inside(object) = misstep else return every piece in pieces { not shares_space(body, piece.box) }
  (any piece in pieces { piece.object == object and shares_space(body, piece.box) })
    and every piece in pieces {
      if shares_space(body, piece.box) { object <= piece.object }
    }
}

// The slot ends with the last piece that the character hides, and the earlier pieces that have to
// move are listed in order.
pub spec fn follows_the_rule(frame: Frame, body: Body, boxes: [Cuboid]) -> Bool {
  is_the_slot(frame.slot, body, boxes) and is_rising(frame.moved) and every turn: Int {
    frame.moved.has(turn)
      == (0 <= turn < frame.slot and has_to_move(turn, frame.moved, body, boxes))
  }
}

spec fn is_the_slot(slot: Int, body: Body, boxes: [Cuboid]) -> Bool {
  0 <= slot <= boxes.size
    and (slot == 0 or is_in_front(body, boxes[slot - 1]))
    and every turn in slot..boxes.size { not is_in_front(body, boxes[turn]) }
}

spec fn is_rising(turns: [Int]) -> Bool {
  every at in 1..turns.size { turns[at - 1] < turns[at] }
}

// The piece hides the character, or hides a piece that moves.
spec fn has_to_move(turn: Int, moved: [Int], body: Body, boxes: [Cuboid]) -> Bool {
  0 <= turn < boxes.size
    and (is_behind(body, boxes[turn]) or any other in moved { hides_earlier(boxes, turn, other) })
}

// The order that a frame gives to `count` pieces and the character.
pub spec fn turns_in(frame: Frame, count: Int) -> Turns {
  pieces = range_list(0, count)
    .map(turn => if turn >= frame.slot or frame.moved.has(turn) { count + 1 + turn } else { turn })

  Turns { pieces, character: count }
}

// If any order would look right, then the rule gives one that does.
pub proof fn the_rule_looks_right(frame: Frame, body: Body, boxes: [Cuboid]) {
  require is_back_to_front(boxes), follows_the_rule(frame, body, boxes), not is_caught(body, boxes)
  claim looks_right(turns_in(frame, boxes.size), body, boxes)

  prove every turn in frame.moved { must_follow(body, boxes, turn) } by {
    what_moves_must_follow(frame, body, boxes, turn)
  }
}

proof fn what_moves_must_follow(frame: Frame, body: Body, boxes: [Cuboid], turn: Int) {
  require follows_the_rule(frame, body, boxes), frame.moved.has(turn)
  decreases turn
  claim must_follow(body, boxes, turn)

  if frame.moved.first_where(other => hides_earlier(boxes, turn, other)) is some(next) {
    what_moves_must_follow(frame, body, boxes, next)
  }
}
