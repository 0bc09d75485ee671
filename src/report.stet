// The answer for a scene, in the terms that its author used: names, corners and sizes.
import ./dissection
import ./geometry { Axis, Cuboid }
import ./order { Drawing }
import ./scene { Object }

pub data Report {
  // Back to front.
  order: List<Piece>,
  // The names of the objects in cycles, grouped so that cycles which meet are together.
  cycles: List<List<Text>>,
  cuts: List<Cut>,
}

pub data Bounds { x: Int, y: Int, z: Int, width: Int, depth: Int, height: Int }

// An object's pieces are numbered from 1, in drawing order.
pub data Piece { object: Text, box: Bounds, piece: Int, pieces: Int }

// `box` is what gets cut: the whole object, or a piece that an earlier cut left.
pub data Cut { object: Text, box: Bounds, is_whole: Bool, axis: Axis, at: Int, cycle: List<Text> }

pub fn Report.new(objects: [Object], drawing: Drawing) -> Report {
  cuts = drawing.parts.cuts.sorted_by(cut => cut.piece.object)
  Report {
    order: number_pieces(objects, drawing.parts.pieces),
    cycles: drawing.knots.map(knot => names(objects, knot)),
    cuts: cuts.map(cut => Cut {
      object: objects[cut.piece.object].name,
      box: Bounds(cut.piece.box),
      is_whole: cut.piece.box == objects[cut.piece.object].box,
      axis: cut.plane.axis,
      at: cut.plane.at,
      cycle: names(objects, cut.cycle),
    }),
  }
}

fn Bounds.new(box: Cuboid) -> Bounds {
  Bounds {
    x: box.x.low,
    y: box.y.low,
    z: box.z.low,
    width: box.x.size(),
    depth: box.y.size(),
    height: box.z.size(),
  }
}

fn names(objects: [Object], ids: [Int]) -> List<Text> { ids.map(id => objects[id].name) }

fn number_pieces(objects: [Object], pieces: [dissection.Piece]) -> List<Piece> {
  var totals = List.filled(objects.size, 0), seen = List.filled(objects.size, 0)
  for piece in pieces { totals[piece.object] += 1 }
  pieces.map(piece => {
    seen[piece.object] += 1
    Piece {
      object: objects[piece.object].name,
      box: Bounds(piece.box),
      piece: seen[piece.object],
      pieces: totals[piece.object],
    }
  })
}
