// Places the character at the position that the user gave, or says why it can't stand there.
import format { Flat }
import json { Json }
import ./character { Body, Character }
import ./dissection { Piece }
import ./figure { body_of }
import ./frame { Frame, follows_the_rule, is_the_reason, turns_in }
import ./geometry { Cuboid }
import ./order { Drawing }
import ./position { Position, is_at, origin }
import ./scene { Object }
import ./standing { can_stand, looks_right }
import ./walkable { suits }

// A position, and how to draw the character there. JSON only has the frame's members, and a field
// that it skips has to have a default.
pub data Placement { position: Position = origin, frame: Flat<Frame> }

pub Placement is Json { skip position }

// Why the character can't stand at the position that was given.
pub type BadPosition = inside(name: Text) | unsupported

pub fn Placement.new(
  objects: [Object],
  drawing: Drawing,
  character: Character,
  position: Position,
) -> Placement {
  proved require suits(drawing.screen.boxes, character)
  claim if succeeds {
    result.position == position and is_right_for(result, character, drawing.screen.boxes)
  }

  claim if fails BadPosition(bad) {
    any body: Body {
      is_at(body, character, position) and is_refused_for(bad, body, drawing.parts.pieces, objects)
    }
  }

  figure = position.figure(character)
  composed = frame.compose(drawing, figure) catch misstep {
    fail match misstep {
      :inside(object) => BadPosition.inside(objects[object].name)
      :unsupported => BadPosition.unsupported
    }
  }

  proof frame.the_rule_looks_right(composed, body_of(figure), drawing.screen.boxes)
  Placement { position, frame: Flat(composed) }
}

// The character can stand at the position, and the frame follows the rule and looks right.
pub spec fn is_right_for(placement: Placement, character: Character, pieces: [Cuboid]) -> Bool {
  any body: Body {
    is_at(body, character, placement.position)
      and can_stand(body, pieces)
      and follows_the_rule(placement.frame.value, body, pieces)
      and looks_right(turns_in(placement.frame.value, pieces.size), body, pieces)
  }
}

pub spec fn is_refused_for(
  bad: BadPosition,
  body: Body,
  pieces: [Piece],
  objects: [Object],
) -> Bool {
  not can_stand(body, pieces.map(piece => piece.box)) and match bad {
    :inside(name) => any id, object in objects {
      object.name == name and is_the_reason(:inside(id), body, pieces)
    }
    :unsupported => is_the_reason(:unsupported, body, pieces)
  }
}
