import ./dissection { Piece }
import ./figure { Figure }
import ./model { person, pinwheel, rail_and_post }

// Checks the spec's three rules, the groups and the planes of the cuts against the model.
fn expect_the_rules(objects: [Cuboid], drawing: Drawing) {
  pieces = drawing.parts.pieces
  pictures = pieces.map(piece => model.picture(piece.box))
  for later, picture in pictures {
    for earlier in pictures[..later] { expect not model.is_in_front(earlier, picture) }
  }

  knots = model.knots(objects.map(model.picture))
  expect drawing.knots == knots
  for cut in drawing.parts.cuts { expect model.is_a_face(cut.plane, objects) }
  for object, box in objects {
    own = pieces.filter(piece => piece.object == object)
    expect own.flat_map(piece => model.cells(piece.box)).sorted() == model.cells(box)
    expect knots.any(knot => knot.has(object)) or own.size == 1
  }
}

test "a scene with no cycle is only sorted" {
  (crate, floor, lamp) =
    (Cuboid(1, 1, 0, 1, 1, 1), Cuboid(0, 0, -1, 9, 9, 1), Cuboid(1, 1, 1, 1, 1, 1))
  drawing = arrange([crate, floor, lamp])
  expect drawing.parts.pieces.map(piece => piece.box) == [floor, crate, lamp]
  expect drawing.parts.cuts.is_empty() and drawing.knots.is_empty()
}

expect arrange([]).parts.pieces.is_empty()

test "one cut is enough for a pinwheel, and each pinwheel is a knot of its own" {
  objects = pinwheel[..] + [Cuboid(-9, -9, -1, 99, 99, 1)] + pinwheel.map(box => Cuboid {
    ..box,
    x: geometry.Span { low: box.x.low + 20, high: box.x.high + 20 },
  })

  drawing = arrange(objects)
  expect drawing.knots == [[0, 1, 2], [4, 5, 6]]
  expect drawing.parts.cuts.size == 2
}

test "two cycles are one knot if they share a member, and not if one only hides the other" {
  (beam, post, rail) = (Cuboid(0, 1, 0, 9, 1, 1), pinwheel[1], pinwheel[2])
  sharing = [beam, post, rail, model.moved(post, 4, 0, 0), model.moved(rail, 4, 0, 0)]
  expect arrange(sharing).knots == [[0, 1, 2, 3, 4]]

  in_line = pinwheel.flat_map(box => [box, model.moved(box, 9, 9, 9)])
  expect in_line[1].hides(in_line[0])
  expect arrange(in_line).knots == [[0, 2, 4], [1, 3, 5]]
}

// Puts the boxes on the sorter's path, and takes every shortcut from the first to the last.
fn shortened(boxes: [Cuboid]) -> List<Int> {
  parts = Dissection(boxes, CutRules {}.faces)
  var sorter = Sorter(boxes, who_hides_whom(boxes), List.filled(boxes.size, 0))
  for id in 0..boxes.size { _ = sorter.enter(parts, id) }
  sorter.shortcut_from(parts, 0)
}

test "a box that the cycle doesn't need is left out" {
  expect shortened(pinwheel) == [0, 1, 2]

  // The first bar is two planks, side by side, and both hide the post.
  planks = [
    Cuboid(0, 3, 0, 6, 1, 2),
    Cuboid(0, 2, 0, 6, 1, 2),
    Cuboid(2, 0, 0, 2, 2, 6),
    Cuboid(0, 0, 2, 2, 6, 2),
  ]
  for at, box in planks { expect box.hides(planks[(at + 1) % 4]) }
  expect shortened(planks) == [0, 2, 3]
}

test "a character's cuts divide the pieces, which are sorted again" {
  cut = CharacterCut {
    piece: Piece { object: 0, box: rail_and_post[0] },
    plane: Plane { axis: :y, at: 1 },
    character: person,
    figure: Figure(person, 6, 5, 0, 4),
    chain: [1, 0],
  }

  drawing = arrange(rail_and_post).with_cuts([cut])
  expect drawing.screen.boxes
    == [Cuboid(1, 0, 2, 1, 1, 1), rail_and_post[1], Cuboid(1, 1, 2, 1, 3, 1)]
  expect drawing.parts.character_cuts == [cut] and drawing.parts.cuts.is_empty()
}

test "objects that share space are refused" {
  expect arrange(pinwheel[..] + [Cuboid(1, 0, 2, 5, 5, 5)]) fails Collision { first: 1, second: 3 }
  expect arrange([pinwheel[0], pinwheel[0]]) fails Collision { first: 0, second: 1 }
}

fn with_figure(figure: Int?) -> CutRules {
  id = figure else return CutRules {}
  CutRules { roles: Map.of_pairs([(id, cut_rules.Role.figure)]) }
}

test "jumbles follow the rules, whichever box stands for the character" (seed: u64, choice: u8?) {
  objects = model.jumble(seed, 8, 100)
  figure = choice.map(number => Int(number) % objects.size)
  drawing = arrange(objects, with_figure(figure))
  expect_the_rules(objects, drawing)
  expect drawing.parts.cuts.all(cut => cut.piece.object != figure)
}

test "the jumbles do have cycles, including long ones, and some have several knots" {
  drawings = List.filled_by(50, seed => arrange(model.jumble(u64(seed), 8, 100)))
  cuts = drawings.flat_map(drawing => drawing.parts.cuts)
  expect drawings.count(drawing => drawing.knots.size > 1) >= 5
  expect cuts.size > 50
  expect cuts.any(cut => cut.cycle.size > 3)
}

test "finer units don't change the answer" (seed: u64) {
  objects = model.jumble(seed, 8, 80)
  factor = 1_000_000_000_000
  expect arrange(objects.map(box => model.scaled(box, factor))).parts.pieces.map(piece => piece.box)
    == arrange(objects).parts.pieces.map(piece => model.scaled(piece.box, factor))
}

// `arrange` checks its own answer, so this is mainly a search for a scene that makes it panic.
test "crowded scenes get an answer, whichever box stands for the character" (
  seed: u64,
  choice: u8,
) {
  set_time_limit(120s)
  objects = model.jumble(seed, 12, 500)
  figure = Int(choice) % objects.size
  for cut in arrange(objects, with_figure(figure)).parts.cuts {
    expect cut.piece.object != figure
    expect model.is_a_face(cut.plane, objects[..figure] + objects[figure + 1..])
  }
}

// This is rare even in crowded scenes. Without any one of these boxes, it doesn't happen.
test "a cycle can come back to another piece of the object that it starts from" {
  objects = [
    Cuboid(0, 0, 5, 1, 10, 1),
    Cuboid(5, 4, 1, 1, 2, 14),
    Cuboid(4, 9, -1, 2, 1, 10),
    Cuboid(2, 3, 4, 1, 10, 1),
    Cuboid(8, 6, -5, 1, 1, 12),
    Cuboid(4, 6, 3, 1, 1, 13),
    Cuboid(-4, 8, 6, 11, 1, 1),
    Cuboid(-6, 5, 0, 13, 1, 1),
    Cuboid(0, -1, 6, 6, 2, 1),
    Cuboid(8, 5, -4, 1, 1, 12),
    Cuboid(0, 11, -3, 1, 1, 11),
    Cuboid(0, 7, 0, 10, 1, 1),
    Cuboid(3, -4, 10, 1, 10, 1),
    Cuboid(6, 4, -2, 1, 1, 5),
    Cuboid(2, -4, 7, 1, 12, 1),
    Cuboid(-2, 8, 0, 4, 1, 1),
    Cuboid(3, 8, 7, 11, 1, 2),
    Cuboid(3, 9, 2, 1, 4, 2),
    Cuboid(-2, 3, 8, 5, 1, 1),
    Cuboid(1, 4, 7, 1, 14, 1),
    Cuboid(2, 3, 5, 5, 1, 1),
    Cuboid(-2, 10, 0, 7, 1, 1),
    Cuboid(5, 8, -3, 1, 1, 9),
    Cuboid(8, 6, 7, 7, 1, 1),
    Cuboid(7, 2, 3, 1, 12, 1),
  ]

  expect_the_rules(objects, arrange(objects))
}

// Returns the first marked object that had to be cut.
fn expect_marks_to_be_kept(objects: [Cuboid], marked: [Int]) -> Int? {
  drawing = arrange(objects, CutRules(objects, marked))
  expect_the_rules(objects, drawing)
  broken = drawing.parts.cuts.map(cut => cut.piece.object).filter(id => marked.has(id)).min()
  if broken is some(first) {
    expect model.has_cycle(model.finest_pieces(objects, marked.filter(id => id <= first)))
  }

  broken
}

test "the first mark that's broken can't be kept with those above it, by any cuts" (seed: u64) {
  set_time_limit(120s)
  objects = model.jumble(seed, 8, 100)
  for percent in [30, 60, 100] {
    _ = expect_marks_to_be_kept(objects, model.some_of(objects.size, percent, seed))
  }
}

test "a plain object in a cycle is no help if no cut of it would break the cycle" {
  expect expect_marks_to_be_kept(model.ring_with_a_crate, [0, 1, 2]) == 2
  expect expect_marks_to_be_kept(model.ring_with_a_crate, [0, 1, 3]) is none
}

test "it may take the face of an object that's far away to spare the marked ones" {
  ring = [
    Cuboid(0, 3, 8, 11, 1, 1),
    Cuboid(10, 2, 2, 2, 1, 13),
    Cuboid(1, -4, 10, 2, 12, 1),
    Cuboid(6, 0, 5, 2, 1, 11),
  ]

  tower = Cuboid(90, 0, 0, 1, 1, 13)
  expect expect_marks_to_be_kept(ring, [0, 1, 2]) == 2
  expect expect_marks_to_be_kept(ring[..] + [tower], each([0, 1, 2], [0, 1, 2, 4])) is none
}
