import ./geometry { Axis }
import ./model { person, rail_and_post }

type Extent = Int where 1 <= it <= 3

data Build { width: Extent, depth: Extent, height: Extent }

fn Build.character(self) -> Character {
  Character { width: @width, depth: @depth, height: @height }
}

fn cuts_of(drawing: Drawing) -> List<(Int, Axis, Int, Character)> {
  drawing.parts.character_cuts.map(
    cut => (cut.piece.object, cut.plane.axis, cut.plane.at, cut.character)
  )
}

// The boxes with a cut undone, or none if one of its halves was cut again.
fn joined(drawing: Drawing, cut: CharacterCut) -> List<Cuboid>? {
  (far, near) = cut.piece.box.split(cut.plane)
  others = drawing.screen.boxes.filter(box => box != far and box != near)
  if others.size == drawing.screen.boxes.size - 2 { others + [cut.piece.box] } else { none }
}

// Tries the characters at every quarter of a unit.
fn expect_walkable(objects: [Cuboid], characters: [Character], marked: [Int] = []) {
  uncut = order.arrange(objects, CutRules(objects, marked))
  drawing = cut_for(uncut, characters)
  expect drawing.parts.cuts == uncut.parts.cuts and drawing.knots == uncut.knots
  for character in characters {
    expect model.caught_spots(drawing.screen.boxes, character).is_empty()
  }

  for cut in drawing.parts.character_cuts {
    expect model.is_a_face(cut.plane, objects)
    if joined(drawing, cut) is some(boxes) {
      expect characters.any(character => not model.caught_spots(boxes, character).is_empty())
    }
  }
}

test "a rail is cut for a character that it would catch, and not for one that's too tall" {
  drawing = order.arrange(rail_and_post)
  tall = Character { ..person, height: 3 }
  expect cuts_of(cut_for(drawing, [tall, person])) == [(0, :y, 1, person)]
  expect cut_for(drawing, [tall]).parts.pieces == drawing.parts.pieces
}

test "the post is cut in place of a marked rail" {
  drawing = order.arrange(rail_and_post, CutRules(rail_and_post, [0]))
  expect cuts_of(cut_for(drawing, [person])) == [(1, :z, 2, person)]
}

test "a cut that was made for one character serves the next" {
  drawing = order.arrange(rail_and_post)
  wide = Character { ..person, width: 2 }
  expect cuts_of(cut_for(drawing, [person, wide])) == [(0, :y, 1, person)]
  expect cuts_of(cut_for(drawing, [wide, person])) == [(1, :z, 2, wide)]
}

test "a cut is undone if one for a later character makes it needless" {
  drawing = order.arrange([
    Cuboid(3, 2, -1, 1, 2, 6),
    Cuboid(2, -2, 0, 1, 6, 1),
    Cuboid(-1, 0, 1, 6, 1, 1),
    Cuboid(-1, 1, -1, 2, 1, 6),
  ])

  wide = Character { ..person, width: 2 }
  expect cuts_of(cut_for(drawing, [person])) == [(2, :x, 2, person)]
  expect cuts_of(cut_for(drawing, [person, wide])) == [(1, :y, 1, wide)]
}

expect cut_for(order.arrange([]), [person]).parts.pieces.is_empty()

test "the same pieces suit every character at every position, and no cut is needless" (
  seed: u64,
  first: Build,
  second: Build,
) {
  set_time_limit(120s)
  expect_walkable(model.jumble(seed, 7, 25), [first.character(), second.character()])
}

test "that's so with marks too" (seed: u64, first: Build, second: Build) {
  set_time_limit(120s)
  objects = model.jumble(seed, 7, 25)
  marked = model.some_of(objects.size, 50, seed)
  expect_walkable(objects, [first.character(), second.character()], marked)
}

// The model is too slow for these, so they go by the places, which are proved to be right.
fn expect_no_needless_cut(uncut: Drawing, characters: [Character]) {
  drawing = cut_for(uncut, characters)
  for cut in drawing.parts.character_cuts {
    boxes = joined(drawing, cut) else continue
    coarser = order.arrange(boxes)
    expect coarser.parts.cuts.is_empty()
    expect characters.any(character => not walking.find_places(coarser, character).is_empty())
  }
}

test "no cut is needless in a crowded scene" (seed: u64, builds: [Build; 3]) {
  set_time_limit(120s)
  characters = builds.map(build => build.character())
  expect_no_needless_cut(order.arrange(model.jumble(seed, 9, 120)), characters)
}

test "nor in a scaffold, where a snag's search follows many cuts that it doesn't need" {
  set_time_limit(120s)
  var bars = List<Cuboid>()
  for i in 0..16 by 4 {
    for j in 0..16 by 4 {
      bars.extend([
        Cuboid(0, i, j, 16, 1, 1),
        Cuboid(i, 0, j + 1, 1, 16, 1),
        Cuboid(i + 1, j + 1, 0, 1, 1, 16),
      ])
    }
  }

  uprights = List.filled_by(16, at => 3 * at + 2)
  expect_no_needless_cut(order.arrange(bars, CutRules(bars, each([], uprights))), [person])
}
