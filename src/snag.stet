// Finds what --walkable has to mend: each place where a character is caught, and by which pieces.
import random
import ./chains { Chains }
import ./character { Character }
import ./hiding { Hiding }
import ./order { Drawing }
import ./place { Place }
import ./walking

// A place where a character is caught in the uncut drawing, and the turns of the pieces that may
// catch it there.
pub data Snag { character: Character, place: Place, turns: List<Int> }

// `hiding` is the drawing's, and is passed in so that all the characters can share it.
pub fn find_snags(drawing: Drawing, hiding: Hiding, character: Character) -> List<Snag> {
  proved require hiding.screen.boxes == drawing.screen.boxes

  chains = Chains(hiding, character)
  walking.find_places(drawing, character)
    .values()
    .join([])
    .sorted_by(scattered)
    .map(place => Snag { character, place, turns: pieces_that_may_catch(chains, character, place) })
}

// The pieces that are in a cycle with the character somewhere in the place, in order. There may be
// others too, unless all the place's positions are alike.
pub fn pieces_that_may_catch(chains: Chains, character: Character, place: Place) -> List<Int> {
  screen = chains.hiding.screen
  var behind = List<Int>(), in_front = List<Int>()
  for piece in screen.overlapping(character.sweep(place.zone, place.z).outline()) {
    box = screen.boxes[piece]
    if character.in_front_of(box, place.z) is some(zone) and zone.overlaps(place.zone) {
      behind.push(piece)
    }

    if character.behind(box, place.z) is some(zone) and zone.overlaps(place.zone) {
      in_front.push(piece)
    }
  }

  chains.between(behind, in_front)
}

// Working along a wall from one end would put each cut inside the half that the last one left, and
// a search would have to follow them all. This order jumps about, and goes only by the position, so
// that an edit to one part of a town doesn't change the order in the rest.
fn scattered(place: Place) -> Int {
  var rng = random.new(i128(place.zone.x.first) * 1_000_003 + place.zone.y.first)
  rng.below(Int.max_value())
}
