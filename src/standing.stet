// What it means for the character to need further cuts. `body` is the character at some position,
// and `boxes` are the pieces, in drawing order. Nothing here runs.
import ./character { Body, is_behind, is_in_front, is_over, shares_space }
import ./geometry { Cuboid, covers, is_back_to_front }

// The character is on the ground or on top of a piece, and isn't inside any.
pub spec fn can_stand(body: Body, boxes: [Cuboid]) -> Bool {
  (body.box.z.low == 0 or is_on_top(body, boxes))
    and every box in boxes { not shares_space(body, box) }
}

pub spec fn is_on_top(body: Body, boxes: [Cuboid]) -> Bool {
  any box in boxes { box.z.high == body.box.z.low and is_over(body, box) }
}

// It hides a piece that leads to one that hides it, so no turn in any order would suit it.
pub spec fn is_caught(body: Body, boxes: [Cuboid]) -> Bool {
  any start in 0..boxes.size {
    any end in 0..boxes.size {
      is_in_front(body, boxes[start])
        and leads_to(boxes, start, end)
        and is_behind(body, boxes[end])
    }
  }
}

pub spec fn needs_cuts(body: Body, boxes: [Cuboid]) -> Bool {
  can_stand(body, boxes) and is_caught(body, boxes)
}

pub spec fn hides_earlier(boxes: [Cuboid], near: Int, far: Int) -> Bool {
  0 <= far < near < boxes.size and covers(boxes[near], boxes[far])
}

// There's a chain of pieces from `near` to `far`, of which each hides the next.
pub spec fn leads_to(boxes: [Cuboid], near: Int, far: Int) -> Bool {
  decreases near
  claim if result { far <= near }

  near == far or any next in 0..near {
    hides_earlier(boxes, near, next) and leads_to(boxes, next, far)
  }
}

pub spec fn leads_to_any(boxes: [Cuboid], piece: Int, ends: [Int]) -> Bool {
  any end in ends { leads_to(boxes, piece, end) }
}

// An order for the pieces and the character, as the turn at which each is drawn.
pub spec data Turns { pieces: List<Int>, character: Int }

// Whatever hides something else is drawn after it.
pub spec fn looks_right(turns: Turns, body: Body, boxes: [Cuboid]) -> Bool {
  turns.pieces.size == boxes.size
    and (every near in 0..boxes.size {
      every far in 0..boxes.size {
        if near != far and covers(boxes[near], boxes[far]) {
          turns.pieces[far] < turns.pieces[near]
        }
      }
    })
    and every piece, box in boxes {
      (if is_in_front(body, box) { turns.pieces[piece] < turns.character })
        and if is_behind(body, box) { turns.character < turns.pieces[piece] }
    }
}

pub spec fn has_an_order(body: Body, boxes: [Cuboid]) -> Bool {
  any turns: Turns { looks_right(turns, body, boxes) }
}

// Being caught is the same as having no order that looks right.
pub proof fn caught_is_having_no_order(body: Body, boxes: [Cuboid]) {
  require is_back_to_front(boxes)
  claim is_caught(body, boxes) == not has_an_order(body, boxes)

  if is_caught(body, boxes) {
    prove every turns: Turns {
      if looks_right(turns, body, boxes) { not is_caught(body, boxes) }
    } by {
      prove every start in 0..boxes.size {
        every end in 0..boxes.size {
          if leads_to(boxes, start, end) { turns.pieces[end] <= turns.pieces[start] }
        }
      } by {
        turns_follow_chains(turns, body, boxes, start)
      }
    }
  } else {
    // The pieces keep their order, except that those which have to follow the character move there.
    count = boxes.size
    pieces = range_list(0, count)
      .map(piece => if must_follow(body, boxes, piece) { count + 1 + piece } else { piece })

    prove looks_right(Turns { pieces, character: count }, body, boxes)
  }
}

pub spec fn must_follow(body: Body, boxes: [Cuboid], piece: Int) -> Bool {
  any end in 0..boxes.size { leads_to(boxes, piece, end) and is_behind(body, boxes[end]) }
}

proof fn turns_follow_chains(turns: Turns, body: Body, boxes: [Cuboid], start: Int) {
  require looks_right(turns, body, boxes), 0 <= start < boxes.size
  decreases start
  claim every end in 0..boxes.size {
    if leads_to(boxes, start, end) { turns.pieces[end] <= turns.pieces[start] }
  }

  prove every next in 0..start {
    every end in 0..boxes.size {
      if leads_to(boxes, next, end) { turns.pieces[end] <= turns.pieces[next] }
    }
  } by {
    turns_follow_chains(turns, body, boxes, next)
  }
}
