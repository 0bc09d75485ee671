// Goes from a scene's objects to its report. The claims here are the spec's rules, for the report.
import ./broken_marks { BrokenMark, is_about_a_mark }
import ./character { Body, Character, is_body }
import ./collision { Collision, are_apart, is_first }
import ./cut_rules { CutRules }
import ./dissection { Dissection, Piece, fill_exactly, only_cycles_are_split }
import ./faces { is_a_face }
import ./geometry { Cuboid, Point, has_cell, is_back_to_front }
import ./order { Drawing }
import ./placement { BadPosition, Placement, is_refused_for, is_right_for }
import ./position { Position, is_at }
import ./report {
  Bounds, FurtherCuts, PlainEnding, Report, ReportedCut, ReportedPiece, WalkableEnding, describes,
  is_reported, lists, plane_of, times_reported,
}
import ./scene { BadLine, Object, have_different_names }
import ./standing { can_stand, has_an_order, is_caught }
import ./walkable { is_for_one_that_stands }
import ./walking

pub fn solve(objects: [Object], character: Character) -> Report<PlainEnding> {
  proved require have_different_names(objects)
  claim (fails BadLine(_)) == not are_apart(boxes_of(objects))
  claim if fails BadLine(bad) { is_the_first_collision(bad, objects) }
  claim if objects.all(object => not object.is_marked) { succeeds == are_apart(boxes_of(objects)) }
  claim if fails BrokenMark(broken) { is_about_a_mark(broken, objects) }

  claim if succeeds {
    any parts: Dissection {
      lists(result.order, parts.pieces, objects)
        and is_back_to_front(parts.pieces.map(piece => piece.box))
        and fill_exactly(parts.pieces, boxes_of(objects))
        and only_cycles_are_split(parts.pieces, boxes_of(objects), parts.cuts, [])
        and are_the_places(
          result.ending.value.further_cuts,
          character,
          parts.pieces.map(piece => piece.box),
        )
    }
  }

  // A position is never in two places, so a game never has two sets of cuts to choose from.
  claim if succeeds {
    every body: Body { times_reported(result.ending.value.further_cuts, body) <= 1 }
  }

  claim if succeeds { draws_each_cell_once(result.order, objects) }
  claim if succeeds {
    every forced in result.cuts { is_a_face(plane_of(forced.cut), boxes_of(objects)) }
  }

  claim if succeeds { draws_marked_objects_whole(result.order, objects) }
  claim if succeeds {
    (every forced in result.cuts { spares_the_marked(forced.cut, objects) })
      and every group in result.ending.value.further_cuts {
        every cut in group.cuts { spares_the_marked(cut, objects) }
      }
  }

  drawing = arrange(objects)
  places = walking.find_places(drawing, character)
  broken_marks.check_further_cuts(objects, character, places)
  solved = Report(objects, drawing, PlainEnding(objects, character, places))
  spec pieces = drawing.screen.boxes
  prove every body: Body { is_caught(body, pieces) == not has_an_order(body, pieces) } by {
    standing.caught_is_having_no_order(body, pieces)
  }

  proof each_cell_is_drawn_once(solved.order, drawing.parts.pieces, objects)
  solved
}

// A size that's repeated counts once. `position` is for the first.
pub fn solve_walkable(
  objects: [Object],
  sizes: [Character],
  position: Position? = none,
) -> Report<WalkableEnding> {
  require sizes.size > 0
  proved require have_different_names(objects)
  claim (fails BadLine(_)) == not are_apart(boxes_of(objects))
  claim if fails BadLine(bad) { is_the_first_collision(bad, objects) }
  claim if fails BrokenMark(broken) { is_about_a_mark(broken, objects) }
  claim if fails BadPosition(bad) {
    position is some(at) and any parts: Dissection {
      fill_exactly(parts.pieces, boxes_of(objects)) and any body: Body {
        is_at(body, sizes[0], at) and is_refused_for(bad, body, parts.pieces, objects)
      }
    }
  }

  claim if succeeds {
    any parts: Dissection {
      lists(result.order, parts.pieces, objects)
        and is_back_to_front(parts.pieces.map(piece => piece.box))
        and fill_exactly(parts.pieces, boxes_of(objects))
        and only_cycles_are_split(parts.pieces, boxes_of(objects), parts.cuts, parts.character_cuts)
        and (every cut in parts.character_cuts {
          is_for_one_that_stands(cut, sizes, parts.pieces.map(piece => piece.box))
        })
        and always_have_an_order(sizes, parts.pieces.map(piece => piece.box))
        and is_the_placement(
          result.ending.value.character_at,
          position,
          sizes[0],
          parts.pieces.map(piece => piece.box),
        )
    }
  }

  claim if succeeds { draws_each_cell_once(result.order, objects) }
  claim if succeeds {
    (every forced in result.cuts { is_a_face(plane_of(forced.cut), boxes_of(objects)) })
      and every made in result.ending.value.character_cuts {
        is_a_face(plane_of(made.cut), boxes_of(objects))
      }
  }

  claim if succeeds { draws_marked_objects_whole(result.order, objects) }
  claim if succeeds {
    (every forced in result.cuts { spares_the_marked(forced.cut, objects) })
      and every made in result.ending.value.character_cuts { spares_the_marked(made.cut, objects) }
  }

  characters = Set.of(sizes).keys()
  drawing = walkable.cut_for(arrange(objects), characters)
  broken_marks.check_character_cuts(objects, drawing.parts.character_cuts)
  placement = position.map(at => Placement(objects, drawing, characters[0], at))
  solved = Report(objects, drawing, WalkableEnding(objects, drawing, characters, placement))
  spec pieces = drawing.screen.boxes
  prove every body: Body { is_caught(body, pieces) == not has_an_order(body, pieces) } by {
    standing.caught_is_having_no_order(body, pieces)
  }

  proof each_cell_is_drawn_once(solved.order, drawing.parts.pieces, objects)
  prove is_the_placement(solved.ending.value.character_at, position, sizes[0], pieces)
  prove always_have_an_order(sizes, pieces)
  prove every cut in drawing.parts.character_cuts { is_for_one_that_stands(cut, sizes, pieces) }

  solved
}

fn arrange(objects: [Object]) -> Drawing {
  boxes = objects.map(object => object.box)
  marked = List.filled_by(objects.size, id => id).filter(id => objects[id].is_marked)
  drawing = order.arrange(boxes, CutRules(boxes, marked)) catch pair {
    fail scene.shared_space(objects, pair)
  }

  broken_marks.check_cuts(objects, drawing.parts.cuts)
  drawing
}

spec fn boxes_of(objects: [Object]) -> [Cuboid] { objects.map(object => object.box) }

// A position is reported exactly when the character can stand there, and no order would look right.
spec fn are_the_places(groups: [FurtherCuts], character: Character, pieces: [Cuboid]) -> Bool {
  every body: Body {
    if is_body(character, body, body.box.z.low) {
      is_reported(groups, body) == (can_stand(body, pieces) and not has_an_order(body, pieces))
    }
  }
}

spec fn is_the_first_collision(bad: BadLine, objects: [Object]) -> Bool {
  any pair: Collision {
    is_first(pair, boxes_of(objects)) and bad.line_number == objects[pair.second].line_number
  }
}

// Wherever any of the characters can stand, some order looks right.
spec fn always_have_an_order(characters: [Character], pieces: [Cuboid]) -> Bool {
  every character in characters {
    every body: Body {
      if is_body(character, body, body.box.z.low) and can_stand(body, pieces) {
        has_an_order(body, pieces)
      }
    }
  }
}

// There's a placement just if there's a position, and it's right for that position.
spec fn is_the_placement(
  given: Placement?,
  position: Position?,
  character: Character,
  pieces: [Cuboid],
) -> Bool {
  at = position else return given is none
  given is some(it) and it.position == at and is_right_for(it, character, pieces)
}

spec fn draws_marked_objects_whole(lines: [ReportedPiece], objects: [Object]) -> Bool {
  every object in objects {
    every line in lines {
      if object.is_marked and line.object == object.name { describes(line.box, object.box) }
    }
  }
}

spec fn spares_the_marked(cut: ReportedCut, objects: [Object]) -> Bool {
  every object in objects { not (object.is_marked and object.name == cut.object) }
}

// A game that only has the names draws each cell of an object once, and nothing else as it.
spec fn draws_each_cell_once(lines: [ReportedPiece], objects: [Object]) -> Bool {
  every object in objects {
    every cell: Point {
      times_drawn(lines, object.name, cell) == Int(has_cell(object.box, cell))
    }
  }
}

spec fn times_drawn(lines: [ReportedPiece], name: Str, cell: Point) -> Int {
  lines.count(line => line.object == name and is_within(line.box, cell))
}

spec fn is_within(bounds: Bounds, cell: Point) -> Bool {
  0 <= cell.x - bounds.x < bounds.width
    and 0 <= cell.y - bounds.y < bounds.depth
    and 0 <= cell.z - bounds.z < bounds.height
}

proof fn each_cell_is_drawn_once(lines: [ReportedPiece], pieces: [Piece], objects: [Object]) {
  require lists(lines, pieces, objects), have_different_names(objects)
  require fill_exactly(pieces, boxes_of(objects))
  claim draws_each_cell_once(lines, objects)

  prove every id, object in objects {
    every cell: Point {
      times_drawn(lines, object.name, cell) == Int(has_cell(object.box, cell))
    }
  } by {
    names_stand_for_objects(lines, pieces, objects, id)
  }
}

proof fn names_stand_for_objects(
  lines: [ReportedPiece],
  pieces: [Piece],
  objects: [Object],
  id: Int,
) {
  require lists(lines, pieces, objects), have_different_names(objects), 0 <= id < objects.size
  claim every cell: Point {
    times_drawn(lines, objects[id].name, cell)
      == pieces.count(piece => piece.object == id and has_cell(piece.box, cell))
  }
}
