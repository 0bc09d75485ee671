import ./cut_rules { CutRules }
import ./dissection { Piece }
import ./geometry { Plane }
import ./model { has_cycle, person, pinwheel, rail_and_post }
import ./place { FurtherCut }

type Extent = Int where 1 <= it <= 3

// Here x and y are in quarters of a unit, and z is in whole units.
fn spots(place: Place) -> List<(Int, Int, Int)> {
  model.quarters_in(place.zone).map(((x, y)) => (x, y, place.z))
}

fn all_spots(places: Places) -> List<(Int, Int, Int)> {
  places.values().join([]).flat_map(spots).sorted()
}

fn after_cuts(drawing: Drawing, cuts: [FurtherCut]) -> List<Cuboid> {
  var pieces = copy drawing.parts.pieces
  for cut in cuts {
    at = pieces.find(cut.piece) else panic("a cut names a piece that isn't there")
    (far, near) = cut.piece.box.split(cut.plane)
    pieces[at].box = far
    pieces.push(Piece { object: cut.piece.object, box: near })
  }

  pieces.map(piece => piece.box)
}

// Returns the number of positions that need cuts.
fn expect_the_right_places(objects: [Cuboid], character: Character, marked: [Int] = []) -> Int {
  drawing = order.arrange(objects, CutRules(objects, marked))
  places = find_places(drawing, character)
  listed = all_spots(places)
  expect listed == model.caught_spots(drawing.screen.boxes, character)
  for cuts, alike in places {
    for cut in cuts { expect model.is_a_face(cut.plane, objects) }
    boxes = after_cuts(drawing, cuts).map(box => model.scaled(box, 4))
    for (x, y, z) in alike.flat_map(spots) {
      expect not has_cycle(boxes + [model.body_in_quarters(character, x, y, z)])
    }
  }

  listed.size
}

test "a character in place of a pinwheel's post needs one of the bars cut" {
  drawing = order.arrange([pinwheel[0], pinwheel[2]])
  places = find_places(drawing, person)
  expect all_spots(places).filter(((x, y, _)) => x % 4 == 0 and y % 4 == 0) == [(4, 0, 0)]
  expect all_spots(places) == model.caught_spots(drawing.screen.boxes, person)
  expect places.keys()[0].size == 1
  expect find_places(drawing, Character { width: 1, depth: 1, height: 1 }).is_empty()
}

expect find_places(order.arrange([]), person).is_empty()

test "the places are those that trying every position finds, and their cuts are enough" (
  seed: u64,
  width: Extent,
  depth: Extent,
  height: Extent,
) {
  set_time_limit(120s)
  _ = expect_the_right_places(model.jumble(seed, 7, 20), Character { width, depth, height })
}

test "so they are with marks" (seed: u64, width: Extent, depth: Extent, height: Extent) {
  set_time_limit(120s)
  objects = model.jumble(seed, 7, 20)
  marked = model.some_of(objects.size, 50, seed)
  _ = expect_the_right_places(objects, Character { width, depth, height }, marked)
}

test "the further cut is of whichever of a rail and a post isn't marked" {
  (marked, object, plane) =
    each((0, 1, Plane { axis: :z, at: 2 }), (1, 0, Plane { axis: :y, at: 1 }))
  drawing = order.arrange(rail_and_post, CutRules(rail_and_post, [marked]))
  expect find_places(drawing, person).keys()
    == [[FurtherCut { piece: Piece { object, box: rail_and_post[object] }, plane }]]
}

test "so they are on a finer grid, where a zone has many positions" {
  character = Character { width: 2, depth: 3, height: 4 }
  counts = List.filled_by(30, seed => {
    expect_the_right_places(
      model.jumble(u64(seed), 4, 30).map(box => model.scaled(box, 2)),
      character,
    )
  })

  expect counts.sum() > 50 * 16
}

test "a huge scene takes no more places than a small one" {
  size = 1_000_000_000_000
  drawing = order.arrange([pinwheel[0], pinwheel[2]].map(box => model.scaled(box, size)))
  places = find_places(drawing, Character { width: size, depth: size, height: 2 * size })
  expect 1 <= places.values().sum(alike => alike.size) <= 9
}

test "floor tiles don't break up a place" {
  bars = [pinwheel[0], pinwheel[2]].map(box => model.scaled(box, 4))
  character = Character { width: 2, depth: 2, height: 8 }
  lifted =
    bars.map(box => Cuboid { ..box, z: geometry.Span { low: box.z.low + 1, high: box.z.high + 1 } })
  tiles = model.cells(Cuboid(0, 0, 0, 12, 12, 1)).map(((x, y, z)) => Cuboid(x, y, z, 1, 1, 1))
  on_tiles = find_places(order.arrange(lifted + tiles), character)
    .values()
    .join([])
    .filter(place => place.z == 1)
  on_ground =
    find_places(order.arrange(bars), character).values().join([]).filter(place => place.z == 0)
  expect on_ground.size == 1
  expect on_tiles.map(place => place.zone) == on_ground.map(place => place.zone)
}

test "cuts that suit one corner of a zone aren't taken to suit all of it" {
  objects = [Cuboid(-8, 0, 4, 20, 4, 4), Cuboid(-4, 4, -12, 4, 4, 36), Cuboid(4, -12, 0, 4, 24, 4)]
  expect expect_the_right_places(objects, Character { width: 6, depth: 2, height: 7 }) > 0
}
