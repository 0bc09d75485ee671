// Cuts a drawing's pieces so that they suit some characters, wherever those stand.
//
// Cutting a piece never makes a new cycle. So a character can only be caught at the places that it
// has in the uncut drawing, and only by parts of the pieces that catch it there. Those are found
// once, and all the rest of the work is on a few pieces at a time.
import ./character { Body, Character, is_body }
import ./close_up { CloseUp }
import ./cluster { Cluster, Side }
import ./cut_rules { CutRules }
import ./dissection { CharacterCut, Piece }
import ./figure { body_of }
import ./geometry { Cuboid }
import ./hiding { Hiding }
import ./order { Drawing }
import ./place { Place }
import ./snag { Snag, find_snags }
import ./standing { can_stand, needs_cuts }
import ./walking

pub fn cut_for(take drawing: Drawing, characters: [Character]) -> Drawing {
  claim result.parts.objects == (old drawing).parts.objects
  claim result.parts.cuts == (old drawing).parts.cuts
  claim every character in characters { suits(result.screen.boxes, character) }
  claim every cut in result.parts.character_cuts {
    is_for_one_that_stands(cut, characters, result.screen.boxes)
  }

  cuts = choose_cuts(drawing, characters)
  walkable = drawing.with_cuts(cuts)

  // The choice of cuts isn't proved, so the claims rest on these two checks.
  for character in characters {
    if not walking.find_places(walkable, character).is_empty() {
      panic("a character is still caught in a cycle")
    }
  }

  for cut in walkable.parts.character_cuts {
    if not (characters.has(cut.character)
        and cut.figure.is_of(cut.character)
        and cut.figure.can_stand(walkable.screen)) {
      panic("a cut was made for a position where none of the characters can stand")
    }
  }

  walkable
}

// A place where all the positions are alike, and the pieces that catch the character there.
data Tangle { place: Place, pieces: List<Piece> }

type Cutter {
  uncut: [Piece],
  // Who hides whom among the uncut pieces.
  hiding: read Hiding,
  rules: read CutRules,
  snags: [Snag],
  // By the piece that's cut. They're in the order made, until one is undone.
  cuts: Map<Piece, CharacterCut> = Map(),
  // The snags that may need each piece's cut. The others are free of tangles without it.
  relied_on_by: Map<Piece, Set<Int>> = Map(),
}

fn choose_cuts(drawing: Drawing, characters: [Character]) -> List<CharacterCut> {
  hiding = Hiding(drawing.screen)
  snags = characters.flat_map(character => find_snags(drawing, hiding, character))
  var cutter = Cutter { uncut: drawing.parts.pieces, hiding, rules: drawing.rules, snags }
  for id, snag in snags {
    while cutter.find_tangle(id) is some(tangle) { cutter.cut(snag.character, tangle) }
  }

  // A half is cut later than its whole, so going backward meets it first. Once is enough, since a
  // cut that's needed is still needed after others are undone.
  made = cutter.cuts.values()
  for cut in made.reversed() { cutter.undo_if_needless(cut) }

  made.filter(cut => cutter.cuts.has(cut.piece))
}

// Returns none if the cuts so far are enough everywhere in the snag.
fn Cutter.find_tangle(edit self, id: Int) -> Tangle? {
  snag = @snags[id]
  first_tangle(@follow_cuts(id), snag.character, snag.place)
}

// Returns the pieces that may still catch the character in the snag, once the cuts are made. This
// only follows a piece's cuts for as long as its halves may catch it.
fn Cutter.follow_cuts(edit self, id: Int) -> Cluster {
  snag = @snags[id]
  var cluster = Cluster(@uncut, @hiding, snag.turns)
  var followed = List<CharacterCut>(), side_of = Map<Piece, Side>()
  while cluster.pieces.any(piece => @cuts.has(piece)) {
    divided = cluster.divided(piece => {
      cut = @cuts.get(piece) else return [piece]
      followed.push(cut)
      halves(cut)
    })

    sides = divided.sides(snag.character, snag.place)
    for at, piece in divided.pieces { side_of[piece] = sides[at] }
    cluster = divided.thinned(sides)
  }

  // If all of a piece ended up before the character, or all after, it could be drawn there uncut.
  // In a tangled scene that's most of the cuts, and undoing one needn't bring us back to this snag.
  for cut in reverse followed {
    [far, near] = halves(cut).map(half => side_of[half]) else panic("a cut leaves two halves")
    if far == near and far is not :may_catch {
      side_of[cut.piece] = far
    } else {
      side_of[cut.piece] = :may_catch
      _ = @relied_on_by.get_or_insert(cut.piece, Set()).add(id)
    }
  }

  cluster
}

// The cluster has all the pieces that catch the character in the place.
fn first_tangle(cluster: Cluster, character: Character, place: Place) -> Tangle? {
  pieces = cluster.pieces
  if pieces.is_empty() { return none }

  overlaps = pieces.flat_map(piece => character.overlap_zones(piece.box, place.z))
  (first, second) = place.zone.split_by(overlaps) else return Tangle { place, pieces }
  for zone in [first, second] {
    part = Place { ..place, zone }
    catching = cluster.thinned(cluster.sides(character, part))
    if first_tangle(catching, character, part) is some(tangle) { return tangle }
  }

  none
}

fn halves(cut: CharacterCut) -> List<Piece> {
  (far, near) = cut.piece.box.split(cut.plane)
  [Piece { ..cut.piece, box: far }, Piece { ..cut.piece, box: near }]
}

// Makes the cuts that the character needs at the corner of the tangle's place.
fn Cutter.cut(edit self, character: Character, tangle: Tangle) {
  close_up = CloseUp(tangle.pieces, character, tangle.place, @rules)
  for cut in close_up.character_cuts() { @cuts[cut.piece] = cut }
}

fn Cutter.undo_if_needless(edit self, cut: CharacterCut) {
  if halves(cut).any(half => @cuts.has(half)) { return }

  @cuts.swap_remove(cut.piece)
  snags = @relied_on_by.get(cut.piece)?.keys() else []
  if snags.any(id => @find_tangle(id) is not none) { @cuts[cut.piece] = cut }
}

// Nowhere that the character can stand is it caught in a cycle.
pub spec fn suits(pieces: [Cuboid], character: Character) -> Bool {
  every body: Body {
    if is_body(character, body, body.box.z.low) { not needs_cuts(body, pieces) }
  }
}

// The figure in the cut's cycle is one of the characters, at a position where it can stand.
pub spec fn is_for_one_that_stands(
  cut: CharacterCut,
  characters: [Character],
  pieces: [Cuboid],
) -> Bool {
  characters.has(cut.character)
    and is_body(cut.character, body_of(cut.figure), cut.figure.box.z.low)
    and can_stand(body_of(cut.figure), pieces)
}
