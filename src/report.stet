// The answer for a scene, in the terms that its author used: names, corners and sizes.
// A type whose name starts with `Reported` is one of the search's types, put in those terms.
import format { Flat }
import json { Json }
import ./character { Body, Character, spot_of }
import ./dissection { Piece }
import ./geometry { Axis, Cuboid, Plane }
import ./order { Drawing }
import ./place { Place, Places, is_among, is_at, is_listed, times_among, times_listed }
import ./placement { Placement }
import ./scene { Object }
import ./zone { Range }

// `Ending` is what it says of the characters: a PlainEnding, or with --walkable a WalkableEnding.
pub data Report<Ending> {
  // Back to front.
  order: List<ReportedPiece>,
  // The names of the objects in cycles, grouped so that cycles which meet are together.
  cycles: List<List<Text>>,
  cuts: List<ForcedCut>,
  // In JSON, its members follow the others.
  ending: Flat<Ending>,
}

pub Report<Ending: Json> is Json

// The cuts that one character would need, which aren't made in the order.
pub data PlainEnding { character: Character, further_cuts: List<FurtherCuts> }

pub PlainEnding is Json

// The cuts that were made in the order, for all the characters.
pub data WalkableEnding {
  characters: List<Character>,
  character_cuts: List<ReportedCharacterCut>,
  // How to draw the first character, if a position was given.
  character_at: Placement?,
}

pub WalkableEnding is Json

pub data Bounds { x: Int, y: Int, z: Int, width: Int, depth: Int, height: Int }

// An object's pieces are numbered from 1, in drawing order.
pub data ReportedPiece { object: Text, box: Bounds, piece: Int, pieces: Int }

// `box` is what gets cut: the whole object, or a piece that an earlier cut left.
pub data ReportedCut { object: Text, box: Bounds, is_whole: Bool, axis: Axis, at: Int }

// Each object in the cycle hides the next, and the last hides the first.
pub data ForcedCut { cut: ReportedCut, cycle: List<Text> }

// `character` is the one that the cut was made for.
pub data ReportedCharacterCut { cut: ReportedCut, character: Character }

// The cuts to make when the character stands in any of the places.
pub data FurtherCuts { cuts: List<ReportedCut>, places: List<ReportedPlace> }

// The numbers between `first` and `last`, and each of those two if it's included.
pub data Interval { first: Int, last: Int, includes_first: Bool, includes_last: Bool }

// The positions whose x and y are in range, and x - y too if the place has a slanted side.
pub data ReportedPlace { x: Interval, y: Interval, x_minus_y: Interval?, z: Int }

pub fn Report.new(objects: [Object], drawing: Drawing, take ending: Ending) -> Report<Ending> {
  claim lists(result.order, drawing.parts.pieces, objects)
  claim every forced in result.cuts {
    any cut in drawing.parts.cuts {
      cut.plane == plane_of(forced.cut) and is_of(forced.cut, cut.piece, objects)
    }
  }

  claim identical(result.ending.value, old ending)

  Report {
    order: number_pieces(objects, drawing.parts.pieces),
    cycles: drawing.knots.map(knot => names(objects, knot)),
    cuts: forced_cuts(objects, drawing),
    ending: Flat(ending),
  }
}

pub fn PlainEnding.new(objects: [Object], character: Character, places: Places) -> PlainEnding {
  claim every body: Body {
    is_reported(result.further_cuts, body) == is_listed(places, spot_of(body), body.box.z.low)
  }

  claim every body: Body {
    times_reported(result.further_cuts, body) == times_listed(places, spot_of(body), body.box.z.low)
  }

  claim every group in result.further_cuts { is_from(group, places, objects) }

  PlainEnding { character, further_cuts: further_cuts(objects, places) }
}

pub fn WalkableEnding.new(
  objects: [Object],
  drawing: Drawing,
  characters: [Character],
  character_at: Placement?,
) -> WalkableEnding {
  claim result.character_at == character_at
  claim every made in result.character_cuts {
    any cut in drawing.parts.character_cuts {
      cut.plane == plane_of(made.cut) and is_of(made.cut, cut.piece, objects)
    }
  }

  cuts = drawing.parts.character_cuts.sorted_by(cut => cut.piece.object)
  WalkableEnding {
    characters: copy characters,
    character_cuts: cuts.map(cut => ReportedCharacterCut {
      cut: ReportedCut(objects, cut.piece, cut.plane),
      character: cut.character,
    }),
    character_at,
  }
}

fn forced_cuts(objects: [Object], drawing: Drawing) -> List<ForcedCut> {
  drawing.parts.cuts.sorted_by(cut => cut.piece.object).map(cut => ForcedCut {
    cut: ReportedCut(objects, cut.piece, cut.plane),
    cycle: names(objects, cut.cycle),
  })
}

fn ReportedCut.new(objects: [Object], piece: Piece, plane: Plane) -> ReportedCut {
  object = objects[piece.object]
  ReportedCut {
    object: object.name,
    box: Bounds(piece.box),
    is_whole: piece.box == object.box,
    axis: plane.axis,
    at: plane.at,
  }
}

fn further_cuts(objects: [Object], places: Places) -> List<FurtherCuts> {
  claim every body: Body {
    is_reported(result, body) == is_listed(places, spot_of(body), body.box.z.low)
  }

  claim every body: Body {
    times_reported(result, body) == times_listed(places, spot_of(body), body.box.z.low)
  }

  claim every group in result { is_from(group, places, objects) }

  var groups = places.map((cuts, alike) => FurtherCuts {
    cuts: cuts.map(cut => ReportedCut(objects, cut.piece, cut.plane)),
    places: in_reading_order(alike),
  })

  groups.sort_by(group => reading_order(group.places[0]))
  groups
}

fn in_reading_order(places: [Place]) -> List<ReportedPlace> {
  claim every body: Body {
    has_position(result, body) == is_among(places, spot_of(body), body.box.z.low)
  }

  claim every body: Body {
    times_included(result, body) == times_among(places, spot_of(body), body.box.z.low)
  }

  places.map(place => ReportedPlace(place)).sorted_by(reading_order)
}

fn reading_order(place: ReportedPlace) -> (Int, Int, Bool, Int, Bool) {
  (place.z, place.x.first, not place.x.includes_first, place.y.first, not place.y.includes_first)
}

pub fn ReportedPlace.new(place: Place) -> ReportedPlace {
  claim every body: Body {
    includes(result, body) == is_at(place, spot_of(body), body.box.z.low)
  }

  ReportedPlace {
    x: Interval(place.zone.x),
    y: Interval(place.zone.y),
    x_minus_y: if place.zone.is_rectangle() { none } else { Interval(place.zone.xy) },
    z: place.z,
  }
}

fn Interval.new(range: Range) -> Interval {
  Interval {
    first: range.low(),
    last: range.high(),
    includes_first: zone.is_whole(range.first),
    includes_last: zone.is_whole(range.last),
  }
}

pub fn Bounds.new(box: Cuboid) -> Bounds {
  claim describes(result, box)

  Bounds {
    x: box.x.low,
    y: box.y.low,
    z: box.z.low,
    width: box.x.size(),
    depth: box.y.size(),
    height: box.z.size(),
  }
}

pub fn names(objects: [Object], ids: [Int]) -> List<Text> { ids.map(id => objects[id].name) }

fn number_pieces(objects: [Object], pieces: [Piece]) -> List<ReportedPiece> {
  claim lists(result, pieces, objects)

  var totals = List.filled(objects.size, 0), seen = List.filled(objects.size, 0)
  for at, piece in pieces {
    invariant every object, total in totals { total == count_pieces(pieces[..at], object) }

    totals[piece.object] += 1
  }

  var order = List<ReportedPiece>()
  for at, piece in pieces {
    invariant every object, count in seen { count == count_pieces(pieces[..at], object) }

    seen[piece.object] += 1
    order.push(ReportedPiece {
      object: objects[piece.object].name,
      box: Bounds(piece.box),
      piece: seen[piece.object],
      pieces: totals[piece.object],
    })
  }

  order
}

pub spec fn plane_of(cut: ReportedCut) -> Plane { Plane { axis: cut.axis, at: cut.at } }

// The cut has the name of the piece's object.
pub spec fn is_of(cut: ReportedCut, piece: Piece, objects: [Object]) -> Bool {
  0 <= piece.object < objects.size and cut.object == objects[piece.object].name
}

// The group only has cuts of objects that the search cut for one of its places.
pub spec fn is_from(group: FurtherCuts, places: Places, objects: [Object]) -> Bool {
  any cuts, _ in places {
    cuts.size == group.cuts.size
      and every at, cut in cuts { is_of(group.cuts[at], cut.piece, objects) }
  }
}

// The order has a line for each piece, in turn, and no others.
pub spec fn lists(order: [ReportedPiece], pieces: [Piece], objects: [Object]) -> Bool {
  order.size == pieces.size and every turn, line in order { is_line(line, turn, pieces, objects) }
}

// The line has the name, the box and the number of the piece that's drawn at `turn`.
pub spec fn is_line(line: ReportedPiece, turn: Int, pieces: [Piece], objects: [Object]) -> Bool {
  piece = pieces.get(turn) else return false
  0 <= piece.object < objects.size
    and line.object == objects[piece.object].name
    and describes(line.box, piece.box)
    and line.piece == count_pieces(pieces[..turn], piece.object) + 1
    and line.pieces == count_pieces(pieces, piece.object)
}

pub spec fn count_pieces(pieces: [Piece], object: Int) -> Int {
  pieces.count(piece => piece.object == object)
}

pub spec fn describes(bounds: Bounds, box: Cuboid) -> Bool {
  bounds.x == box.x.low
    and bounds.y == box.y.low
    and bounds.z == box.z.low
    and bounds.x + bounds.width == box.x.high
    and bounds.y + bounds.depth == box.y.high
    and bounds.z + bounds.height == box.z.high
}

pub spec fn is_reported(groups: [FurtherCuts], body: Body) -> Bool {
  any group in groups { has_position(group.places, body) }
}

pub spec fn has_position(places: [ReportedPlace], body: Body) -> Bool {
  any place in places { includes(place, body) }
}

pub spec fn times_reported(groups: [FurtherCuts], body: Body) -> Int {
  groups.sum(group => times_included(group.places, body))
}

pub spec fn times_included(places: [ReportedPlace], body: Body) -> Int {
  places.count(place => includes(place, body))
}

// The body's lowest corner is in the place.
pub spec fn includes(place: ReportedPlace, body: Body) -> Bool {
  scale = body.scale
  (x, y) = (body.box.x.low * scale + body.x_part, body.box.y.low * scale + body.y_part)
  place.z == body.box.z.low
    and has_fraction(place.x, x, scale)
    and has_fraction(place.y, y, scale)
    and if place.x_minus_y is some(slant) { has_fraction(slant, x - y, scale) }
}

// Whether `number` / `scale` is in the interval.
spec fn has_fraction(interval: Interval, number: Int, scale: Int) -> Bool {
  (first, last) = (interval.first * scale, interval.last * scale)
  (first < number or first == number and interval.includes_first)
    and (number < last or number == last and interval.includes_last)
}
