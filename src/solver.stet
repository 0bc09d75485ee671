// Goes from a scene's objects to its report. The claims here are the spec's rules, for the report.
import ./character { Body, Character, is_body }
import ./collision { Collision, are_apart, is_first }
import ./dissection { Dissection, fill_exactly, is_a_face, only_cycles_are_split }
import ./frame
import ./geometry { Cuboid, Plane, Point, has_cell, is_back_to_front }
import ./order { Drawing }
import ./position { Position }
import ./report {
  Bounds, FurtherCuts, Piece, Report, WalkableReport, is_reported, lists, times_reported,
}
import ./scene { BadLine, Object, have_different_names }
import ./standing { can_stand, has_an_order, is_caught }
import ./walkable
import ./walking

pub fn solve(objects: [Object], character: Character) -> Report {
  proved require have_different_names(objects)
  claim succeeds == are_apart(boxes_of(objects))
  claim if fails BadLine(bad) {
    any pair: Collision {
      is_first(pair, boxes_of(objects)) and bad.line_number == objects[pair.second].line_number
    }
  }

  claim if succeeds {
    any parts: Dissection {
      lists(result.order, parts.pieces, objects)
        and is_back_to_front(parts.pieces.map(piece => piece.box))
        and fill_exactly(parts.pieces, boxes_of(objects))
        and only_cycles_are_split(parts.pieces, boxes_of(objects), parts.cuts, [])
        and are_the_places(result.further_cuts, character, parts.pieces.map(piece => piece.box))
    }
  }

  // A position is never in two places, so a game never has two sets of cuts to choose from.
  claim if succeeds {
    every body: Body { times_reported(result.further_cuts, body) <= 1 }
  }

  // A game that only has the names draws each cell of an object once, and nothing else as it.
  claim if succeeds {
    every object in objects {
      every cell: Point {
        times_drawn(result.order, object.name, cell) == Int(has_cell(object.box, cell))
      }
    }
  }

  claim if succeeds {
    every forced in result.cuts {
      is_a_face(Plane { axis: forced.cut.axis, at: forced.cut.at }, boxes_of(objects))
    }
  }

  drawing = arrange(objects)
  solved = Report(objects, drawing, character, walking.find_places(drawing, character))
  spec pieces = drawing.screen.boxes
  prove every body: Body { is_caught(body, pieces) == not has_an_order(body, pieces) } by {
    standing.caught_is_having_no_order(body, pieces)
  }

  prove every id, object in objects {
    every cell: Point {
      times_drawn(solved.order, object.name, cell) == Int(has_cell(object.box, cell))
    }
  } by {
    names_stand_for_objects(solved.order, drawing.parts.pieces, objects, id)
  }

  solved
}

// Why the character can't stand at the position that was given.
pub type BadPosition = inside(name: Text) | unsupported

// A size that's repeated counts once. `position` is for the first.
pub fn solve_walkable(
  objects: [Object],
  sizes: [Character],
  position: Position? = none,
) -> WalkableReport {
  require sizes.size > 0

  characters = Set.of(sizes).keys()
  drawing = walkable.cut_for(arrange(objects), characters)
  var solved = WalkableReport(objects, drawing, characters)
  if position is some(at) {
    solved.position = at
    solved.character_at = frame.compose(drawing, at.figure(characters[0])) catch misstep {
      fail match misstep {
        :inside(object) => BadPosition.inside(objects[object].name)
        :unsupported => BadPosition.unsupported
      }
    }
  }

  solved
}

fn arrange(objects: [Object]) -> Drawing {
  order.arrange(objects.map(object => object.box)) catch pair {
    fail scene.shared_space(objects, pair)
  }
}

spec fn boxes_of(objects: [Object]) -> [Cuboid] { objects.map(object => object.box) }

// A position is reported exactly when the character can stand there, and no order would look right.
spec fn are_the_places(groups: [FurtherCuts], character: Character, pieces: [Cuboid]) -> Bool {
  every body: Body {
    if is_body(character, body, body.box.z.low) {
      is_reported(groups, body) == (can_stand(body, pieces) and not has_an_order(body, pieces))
    }
  }
}

spec fn times_drawn(lines: [Piece], name: Str, cell: Point) -> Int {
  lines.count(line => line.object == name and is_within(line.box, cell))
}

spec fn is_within(bounds: Bounds, cell: Point) -> Bool {
  0 <= cell.x - bounds.x < bounds.width
    and 0 <= cell.y - bounds.y < bounds.depth
    and 0 <= cell.z - bounds.z < bounds.height
}

proof fn names_stand_for_objects(
  lines: [Piece],
  pieces: [dissection.Piece],
  objects: [Object],
  id: Int,
) {
  require lists(lines, pieces, objects), have_different_names(objects), 0 <= id < objects.size
  claim every cell: Point {
    times_drawn(lines, objects[id].name, cell)
      == pieces.count(piece => piece.object == id and has_cell(piece.box, cell))
  }
}
