import random
import ./chains { Chains }
import ./geometry { Axis, Plane }
import ./model { person }
import ./order
import ./screen { Screen }
import ./snag { pieces_that_may_catch }
import ./walking

fn screen_of(pieces: [Piece]) -> Screen { Screen(pieces.map(piece => piece.box)) }

fn expect_the_right_edges(cluster: Cluster) {
  expect cluster.hides.to_lists().map(it => it.sorted()) == Hiding(screen_of(cluster.pieces)).hides
}

fn cut_at_random(piece: Piece, edit rng: random.Rng) -> List<Piece> {
  axis = Axis.all[rng.below(3)]
  plane = Plane { axis, at: piece.box.along(axis).low + 1 + rng.below(3) }
  if not piece.box.straddles(plane) { return [piece] }
  (far, near) = piece.box.split(plane)
  [Piece { ..piece, box: far }, Piece { ..piece, box: near }]
}

test "cutting and thinning give what starting again from the pieces would" (seed: u64) {
  set_time_limit(120s)
  var rng = random.new(seed)
  drawing = order.arrange(model.jumble(seed, 7, 50))
  pieces = drawing.parts.pieces
  whole = Cluster(pieces, Hiding(drawing.screen), model.some_of(pieces.size, 90, seed))
  expect_the_right_edges(whole)

  divided = whole.divided(piece => cut_at_random(piece, edit rng))
  expect_the_right_edges(divided)

  screen = screen_of(divided.pieces)
  chains = Chains(Hiding(screen), person)
  for place in walking.find_places(drawing, person).values().join([]) {
    sides = divided.sides(person, place)
    for near, hidden in chains.hiding.hides {
      expect hidden.all(far => Int(sides[far]) <= Int(sides[near]))
    }

    thinned = divided.thinned(sides)
    expect_the_right_edges(thinned)
    expect thinned.pieces
      == pieces_that_may_catch(chains, person, place).map(at => divided.pieces[at])
  }
}
