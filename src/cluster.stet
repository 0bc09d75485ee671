// Some pieces that may catch a character, and which of them hide which. They're cut and thinned out
// many times, so that's carried along and not worked out again.
import graph
import ./character { Character }
import ./dissection { Piece }
import ./hiding { Hiding }
import ./place { Place }
import ./zone { Zone }

// The pieces are back to front.
pub type Cluster { pub readonly pieces: List<Piece>, hides: graph.Graph }

// Where a piece can be drawn, for a character that's anywhere in some place. No piece hides one
// whose side comes later.
pub type Side = before | may_catch | after

// Takes the pieces at some turns of a drawing, in order.
pub fn Cluster.new(drawn: [Piece], hiding: Hiding, turns: [Int]) -> Cluster {
  pieces = turns.map(turn => drawn[turn])
  positions = Set.of(turns)
  hides = graph.Graph.filled_by(turns.size, (edges, near) => {
    // A long fence may hide far more pieces than there are here.
    if near < hiding.hides[turns[near]].size {
      for far in 0..near {
        if pieces[near].box.hides(pieces[far].box) { edges.add(far) }
      }
    } else {
      for turn in hiding.hides[turns[near]] {
        if positions.position(turn) is some(far) { edges.add(far) }
      }
    }
  })

  Cluster { pieces, hides }
}

// Replaces each piece with its two halves, far and then near, or with itself. A half can only hide
// its other half, and parts of what its whole hid.
pub fn Cluster.divided(self, parts_of: fn(Piece) -> List<Piece>) -> Cluster {
  var pieces = List<Piece>(), hides = graph.Graph(), firsts = List<Int>()
  for whole, piece in @pieces {
    firsts.push(pieces.size)
    parts = parts_of(piece)
    for part in parts {
      for hidden in @hides.successors(whole) {
        (first, end) = (firsts[hidden], firsts[hidden + 1])
        neither_is_cut = parts.size == 1 and end == first + 1
        for far in first..end {
          if neither_is_cut or part.box.hides(pieces[far].box) { hides.add(far) }
        }
      }

      for far_half in firsts[whole]..pieces.size { hides.add(far_half) }
      hides.end_node()
      pieces.push(part)
    }
  }

  Cluster { pieces, hides }
}

// A piece may catch the character if it's on a chain from one that the character hides somewhere in
// the place, to one that hides it somewhere.
pub fn Cluster.sides(self, character: Character, place: Place) -> List<Side> {
  is_reached =
    @hides.descendants(@pieces.map(it => meets(character.in_front_of(it.box, place.z), place)))
  var sides = List<Side>()
  for at, piece in @pieces {
    if not is_reached[at] {
      sides.push(:after)
    } else if @hides.successors(at).any(far => sides[far] is :may_catch)
        or meets(character.behind(piece.box, place.z), place) {
      sides.push(:may_catch)
    } else {
      sides.push(:before)
    }
  }

  sides
}

fn meets(overlap: Zone?, place: Place) -> Bool {
  overlap is some(zone) and zone.overlaps(place.zone)
}

// Keeps the pieces that may catch the character.
pub fn Cluster.thinned(self, sides: [Side]) -> Cluster {
  require sides.size == @pieces.size

  var pieces = List<Piece>(), hides = graph.Graph(), kept_at = List<Int?>.filled(sides.size, none)
  for at, piece in @pieces {
    if sides[at] is not :may_catch { continue }

    for hidden in @hides.successors(at) {
      if kept_at[hidden] is some(far) { hides.add(far) }
    }

    hides.end_node()
    kept_at[at] = pieces.size
    pieces.push(piece)
  }

  Cluster { pieces, hides }
}
