import ./geometry { Axis, Cuboid, Plane }
import ./model { pinwheel, rail_and_post }

type Side = Int where 1 <= it <= 3

data Build { width: Side, depth: Side, height: Side }

const person = Character { width: 1, depth: 1, height: 2 }

fn Build.character(self) -> Character {
  Character { width: @width, depth: @depth, height: @height }
}

fn cuts_of(drawing: Drawing) -> List<(Int, Axis, Int, Character)> {
  drawing.parts.character_cuts.map(
    cut => (cut.piece.object, cut.plane.axis, cut.plane.at, cut.character)
  )
}

// Tries the characters at every quarter of a unit. Returns the number of cuts.
fn expect_walkable(objects: [Cuboid], characters: [Character]) -> Int {
  uncut = order.arrange(objects)
  drawing = cut_for(uncut, characters)
  expect drawing.parts.cuts == uncut.parts.cuts and drawing.knots == uncut.knots
  for character in characters {
    expect model.caught_spots(drawing.screen.boxes, character).is_empty()
  }

  for cut in drawing.parts.character_cuts { expect model.is_a_face(cut.plane, objects) }

  drawing.parts.character_cuts.size
}

test "a rail is cut for a character that it would catch, and not for one that's too tall" {
  drawing = order.arrange(rail_and_post)
  tall = Character { ..person, height: 3 }
  expect cuts_of(cut_for(drawing, [tall, person])) == [(0, :y, 1, person)]
  expect cut_for(drawing, [tall]).parts.pieces == drawing.parts.pieces
}

test "a cut that was made for one character serves the next" {
  drawing = order.arrange(rail_and_post)
  wide = Character { ..person, width: 2 }
  expect cuts_of(cut_for(drawing, [person, wide])) == [(0, :y, 1, person)]
  expect cuts_of(cut_for(drawing, [wide, person])) == [(1, :z, 2, wide)]
}

expect cut_for(order.arrange([]), [person]).parts.pieces.is_empty()

test "the same pieces suit every character at every position" (
  seed: u64,
  first: Build,
  second: Build,
) {
  set_time_limit(120s)
  _ = expect_walkable(model.jumble(seed, 7, 25), [first.character(), second.character()])
}
