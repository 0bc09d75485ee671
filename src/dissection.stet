// The pieces that objects have been cut into. Every cut goes through here, so this is where the
// rules about splitting are kept.
import ./character { Character, is_behind, is_in_front }
import ./faces { Faces, faces_of, is_a_face, is_among }
import ./figure { Figure, body_of }
import ./geometry { Cuboid, Plane, Point, covers, has_cell, has_face }

// `object` is a position in the list of boxes that were given.
pub data Piece { object: Int, box: Cuboid }

// `cycle` is the reason for the cut. It lists objects, starting with the one that was cut. Each
// hides the next, and the last hides the first.
pub data Cut { piece: Piece, plane: Plane, cycle: List<Int> }

// The reason for this cut is a cycle with the character, where it stands as `figure`. It hides the
// first object of `chain`, each of those hides the next, and the last hides it.
pub data CharacterCut {
  piece: Piece,
  plane: Plane,
  character: Character,
  figure: Figure,
  chain: List<Int>,
}

pub type Dissection {
  pub readonly objects: List<Cuboid>,
  // More planes that a cut may follow. The objects may be just a few of a scene that has these.
  pub readonly faces: Faces,
  pub readonly pieces: List<Piece>,
  pub readonly cuts: List<Cut>,
  pub readonly character_cuts: List<CharacterCut> = [],
}
  claim fill_exactly(@pieces, @objects)
  claim only_cycles_are_split(@pieces, @objects, @cuts, @character_cuts)
  claim every cut in @cuts {
    is_a_face(cut.plane, @objects) or is_among(cut.plane, @faces)
  }
  claim every cut in @character_cuts { is_a_face(cut.plane, @objects) }
  claim every piece in @pieces {
    every plane: Plane {
      if has_face(piece.box, plane) { is_a_face(plane, @objects) or is_among(plane, @faces) }
    }
  }

// At first, each object is one piece.
pub fn Dissection.new(objects: [Cuboid], faces: Faces) -> Dissection {
  claim result.objects == objects and result.faces == faces and result.character_cuts.is_empty()

  var pieces = List<Piece>()
  for object, box in objects { pieces.push(Piece { object, box }) }

  Dissection { objects: copy objects, faces, pieces, cuts: [] }
}

// The far half takes the piece's place, and the near half is added at the end.
pub fn Dissection.cut(edit self, id: Int, plane: Plane, cycle: [Int]) {
  require is_cycle(cycle, @objects), cycle[0] == @pieces[id].object
  proved require is_among(plane, @faces) or any piece in @pieces { has_face(piece.box, plane) }
  claim @objects == old @objects and @faces == old @faces

  piece = @pieces[id]
  (far, near) = piece.box.split(plane)
  @pieces[id] = Piece { ..piece, box: far }
  @pieces.push(Piece { ..piece, box: near })
  @cuts.push(Cut { piece, plane, cycle: copy cycle })
}

// Makes the cuts in turn. Each is of a piece that's there by then.
pub fn Dissection.cut_for_characters(edit self, cuts: [CharacterCut]) {
  claim @objects == old @objects and @cuts == old @cuts

  faces = faces_of(@objects)
  var id_of = Map<Piece, Int>()
  for id, piece in @pieces { id_of[piece] = id }

  for cut in cuts {
    id = id_of[cut.piece]
    if not faces.has(cut.plane) { panic("a cut isn't along any object's face") }

    // allow(slow-guard): it walks one short chain, and no object is split without that check.
    @cut_for_character(id, cut)
    for half in [id, @pieces.size - 1] { id_of[@pieces[half]] = half }
  }
}

fn Dissection.cut_for_character(edit self, id: Int, cut: CharacterCut) {
  require @pieces[id] == cut.piece, has_a_cycle(cut, @objects)
  proved require is_a_face(cut.plane, @objects)
  claim @objects == old @objects and @cuts == old @cuts

  (far, near) = cut.piece.box.split(cut.plane)
  @pieces[id] = Piece { ..cut.piece, box: far }
  @pieces.push(Piece { ..cut.piece, box: near })
  @character_cuts.push(cut)
}

// Puts the pieces in order, given the turn of each.
pub fn Dissection.arrange(edit self, turns: [Int]) {
  require turns.size == @pieces.size
  claim @objects == old @objects

  var queue = List.filled_by(@pieces.size, id => (turns[id], @pieces[id]))
  queue.sort_by_int(entry => entry.0)
  @pieces = queue.map(entry => entry.1)
}

fn is_cycle(cycle: [Int], objects: [Cuboid]) -> Bool {
  claim if result { each_hides_the_next(cycle, objects) }

  if cycle.is_empty() { return false }
  for at, near in cycle {
    far = cycle[if at + 1 < cycle.size { at + 1 } else { 0 }]
    if near == far or not objects[near].hides(objects[far]) { return false }
  }

  true
}

fn has_a_cycle(cut: CharacterCut, objects: [Cuboid]) -> Bool {
  claim if result { is_in_a_cycle_with_the_character(cut, objects) }

  chain = cut.chain
  if not chain.has(cut.piece.object) { return false }
  for at in 1..chain.size {
    (near, far) = (chain[at - 1], chain[at])
    if near == far or not objects[near].hides(objects[far]) { return false }
  }

  cut.figure.hides(objects[chain[0]]) and cut.figure.is_hidden_by(objects[chain[chain.size - 1]])
}

// Each cell of an object is in exactly one of its pieces, and they have no other cells.
pub spec fn fill_exactly(pieces: [Piece], objects: [Cuboid]) -> Bool {
  every object: Int {
    every cell: Point {
      pieces.count(piece => piece.object == object and has_cell(piece.box, cell))
        == Int(0 <= object < objects.size and has_cell(objects[object], cell))
    }
  }
}

// Each piece is a whole object, or else its object takes part in a cycle, which a cut records.
pub spec fn only_cycles_are_split(
  pieces: [Piece],
  objects: [Cuboid],
  cuts: [Cut],
  character_cuts: [CharacterCut],
) -> Bool {
  (every cut in cuts {
    each_hides_the_next(cut.cycle, objects) and cut.cycle[0] == cut.piece.object
  })
    and (every cut in character_cuts { is_in_a_cycle_with_the_character(cut, objects) })
    and every piece in pieces {
      0 <= piece.object < objects.size and piece.box == objects[piece.object]
        or (any cut in cuts { cut.piece.object == piece.object })
        or any cut in character_cuts { cut.piece.object == piece.object }
    }
}

spec fn is_in_a_cycle_with_the_character(cut: CharacterCut, objects: [Cuboid]) -> Bool {
  chain = cut.chain
  chain.has(cut.piece.object)
    and (every object in chain { 0 <= object < objects.size })
    and is_in_front(body_of(cut.figure), objects[chain[0]])
    and (every at in 1..chain.size {
      chain[at - 1] != chain[at] and covers(objects[chain[at - 1]], objects[chain[at]])
    })
    and is_behind(body_of(cut.figure), objects[chain[chain.size - 1]])
}

pub spec fn each_hides_the_next(cycle: [Int], objects: [Cuboid]) -> Bool {
  cycle.size > 0 and every at, near in cycle {
    far = cycle[if at + 1 < cycle.size { at + 1 } else { 0 }]
    0 <= near < objects.size
      and 0 <= far < objects.size
      and near != far
      and covers(objects[near], objects[far])
  }
}
