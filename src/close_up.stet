// Works out the cuts that free a character at one position, the corner of a place. A cut can't
// bring a piece into a cycle, so this only looks at the few pieces that catch the character.
//
// The corner may not be whole, so the work is done in thirds of a unit, where the character is one
// more box on the grid. All that goes in or comes out is in whole units.
import ./character { Character }
import ./collision { Collision }
import ./cut_rules { CutRules }
import ./dissection { CharacterCut, Cut, Dissection, Piece }
import ./figure { Figure }
import ./geometry { Cuboid, Plane }
import ./order
import ./place { FurtherCut, Place }

const thirds_per_unit = 3

pub type CloseUp {
  pieces: [Piece],
  character: Character,
  figure: Figure,
  // In thirds. Its objects are the pieces, and then the figure.
  fine: Dissection,
}

// Cuts the pieces until they have an order with the character.
pub fn CloseUp.new(
  pieces: [Piece],
  character: Character,
  place: Place,
  rules: CutRules,
) -> CloseUp {
  (x, y) = place.zone.corner_in_thirds()
  figure = Figure(character, x, y, place.z, thirds_per_unit)
  boxes = pieces.map(piece => piece.box.scaled(thirds_per_unit)) + [figure.fine_box()]
  fine_rules = rules.around(pieces.map(piece => piece.object), thirds_per_unit)
  drawing = order.arrange(boxes, fine_rules) catch Collision(_) {
    panic("no place is inside a piece")
  }

  CloseUp { pieces, character, figure, fine: drawing.parts }
}

// The cuts as they're listed for a place: by piece, and each piece's in the order made.
pub fn CloseUp.further_cuts(self) -> List<FurtherCut> {
  @fine.cuts.sorted_by(cut => cut.piece.object).map(cut => @in_whole_units(cut))
}

// The cuts in the order made, each with its reason.
pub fn CloseUp.character_cuts(self) -> List<CharacterCut> {
  @fine.cuts.map(cut => {
    FurtherCut { piece, plane } = @in_whole_units(cut)
    CharacterCut { piece, plane, character: @character, figure: @figure, chain: @chain_of(cut) }
  })
}

// The boxes that the cuts leave.
pub fn CloseUp.boxes(self) -> List<Cuboid> {
  @fine.pieces
    .filter(piece => not @is_the_figure(piece.object))
    .map(piece => piece.box.unscaled(thirds_per_unit))
}

fn CloseUp.is_the_figure(self, id: Int) -> Bool { id == @pieces.size }

// No cut is along one of the figure's faces, so this loses nothing.
fn CloseUp.in_whole_units(self, cut: Cut) -> FurtherCut {
  FurtherCut {
    piece: Piece { ..@pieces[cut.piece.object], box: cut.piece.box.unscaled(thirds_per_unit) },
    plane: Plane { ..cut.plane, at: cut.plane.at / thirds_per_unit },
  }
}

// The objects in a cut's cycle, from the one that the figure hides to the one that hides it.
fn CloseUp.chain_of(self, cut: Cut) -> List<Int> {
  at = cut.cycle.find_where(id => @is_the_figure(id))
    else panic("the pieces have no cycle without the character")
  var chain = (cut.cycle[at + 1..] + cut.cycle[..at]).map(id => @pieces[id].object)
  chain.dedup()
  chain
}
