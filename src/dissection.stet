// The pieces that objects have been cut into. Every cut goes through here, so this is where the
// rules about splitting are kept.
import ./geometry { Cuboid, Plane, Point, covers, has_cell, has_face }

// `object` is a position in the list of boxes that were given.
pub data Piece { object: Int, box: Cuboid }

// `cycle` is the reason for the cut. It lists objects, starting with the one that was cut. Each
// hides the next, and the last hides the first.
pub data Cut { piece: Piece, plane: Plane, cycle: List<Int> }

pub type Dissection {
  pub readonly objects: List<Cuboid>,
  pub readonly pieces: List<Piece>,
  pub readonly cuts: List<Cut>,
}
  claim fill_exactly(@pieces, @objects)
  claim only_cycles_are_split(@pieces, @objects, @cuts)
  claim every cut in @cuts { is_a_face(cut.plane, @objects) }
  claim every piece in @pieces {
    every plane: Plane {
      if has_face(piece.box, plane) { is_a_face(plane, @objects) }
    }
  }

// At first, each object is one piece.
pub fn Dissection.new(objects: [Cuboid]) -> Dissection {
  claim result.objects == objects

  var pieces = List<Piece>()
  for object, box in objects { pieces.push(Piece { object, box }) }

  Dissection { objects: copy objects, pieces, cuts: [] }
}

// The far half takes the piece's place, and the near half is added at the end.
pub fn Dissection.cut(edit self, id: Int, plane: Plane, cycle: [Int]) {
  require is_cycle(cycle, @objects), cycle[0] == @pieces[id].object
  proved require any piece in @pieces { has_face(piece.box, plane) }
  claim @objects == old @objects

  piece = @pieces[id]
  (far, near) = piece.box.split(plane)
  @pieces[id] = Piece { ..piece, box: far }
  @pieces.push(Piece { ..piece, box: near })
  @cuts.push(Cut { piece, plane, cycle: copy cycle })
}

// Puts the pieces in order, given the turn of each.
pub fn Dissection.arrange(edit self, turns: [Int]) {
  require turns.size == @pieces.size
  claim @objects == old @objects

  var queue = List.filled_by(@pieces.size, id => (turns[id], @pieces[id]))
  queue.sort_by_int(entry => entry.0)
  @pieces = queue.map(entry => entry.1)
}

fn is_cycle(cycle: [Int], objects: [Cuboid]) -> Bool {
  claim if result { each_hides_the_next(cycle, objects) }

  if cycle.is_empty() { return false }
  for at, near in cycle {
    far = cycle[if at + 1 < cycle.size { at + 1 } else { 0 }]
    if near == far or not objects[near].hides(objects[far]) { return false }
  }

  true
}

// Each cell of an object is in exactly one of its pieces, and they have no other cells.
pub spec fn fill_exactly(pieces: [Piece], objects: [Cuboid]) -> Bool {
  every object: Int {
    every cell: Point {
      pieces.count(piece => piece.object == object and has_cell(piece.box, cell))
        == Int(0 <= object < objects.size and has_cell(objects[object], cell))
    }
  }
}

// Each piece is a whole object, or else its object takes part in a cycle, which a cut records.
pub spec fn only_cycles_are_split(pieces: [Piece], objects: [Cuboid], cuts: [Cut]) -> Bool {
  (every cut in cuts {
    each_hides_the_next(cut.cycle, objects) and cut.cycle[0] == cut.piece.object
  })
    and every piece in pieces {
      0 <= piece.object < objects.size and piece.box == objects[piece.object]
        or any cut in cuts { cut.piece.object == piece.object }
    }
}

pub spec fn each_hides_the_next(cycle: [Int], objects: [Cuboid]) -> Bool {
  cycle.size > 0 and every at, near in cycle {
    far = cycle[if at + 1 < cycle.size { at + 1 } else { 0 }]
    0 <= near < objects.size
      and 0 <= far < objects.size
      and near != far
      and covers(objects[near], objects[far])
  }
}

pub spec fn is_a_face(plane: Plane, objects: [Cuboid]) -> Bool {
  any object in objects { has_face(object, plane) }
}
