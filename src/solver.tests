// Tests what the claims leave out: that there's always an answer, what the report says of its cuts,
// and that the further cuts are enough. These use only the report, as a game would.
import random
import ./chains { Chains }
import ./geometry { Plane }
import ./hiding { Hiding }
import ./model
import ./report { Interval, ReportedCut, ReportedPlace }
import ./snag { pieces_that_may_catch }

data Sprite { name: Text, box: Cuboid }

fn Bounds.cuboid(self) -> Cuboid { Cuboid(@x, @y, @z, @width, @depth, @height) }

fn named(boxes: [Cuboid], marked: [Int] = []) -> List<Object> {
  List.filled_by(boxes.size, id => Object {
    name: "box-{id}",
    box: boxes[id],
    line_number: id + 1,
    is_marked: marked.has(id),
  })
}

fn sprites_of(lines: [ReportedPiece]) -> List<Sprite> {
  lines.map(piece => Sprite { name: piece.object, box: piece.box.cuboid() })
}

fn box_of(objects: [Object], name: Str) -> Cuboid {
  (objects.first_where(object => object.name == name) else panic("no object has that name")).box
}

// Makes the cuts in the order listed.
fn after_cuts(take sprites: List<Sprite>, cuts: [ReportedCut], objects: [Object]) -> List<Sprite> {
  for cut in cuts {
    (box, plane) = (cut.box.cuboid(), Plane { axis: cut.axis, at: cut.at })
    expect not objects.any(object => object.name == cut.object and object.is_marked)
    expect cut.is_whole == (box == box_of(objects, cut.object))
    expect objects.any(object => {
      span = object.box.along(cut.axis)
      span.low == cut.at or span.high == cut.at
    })

    at = sprites.find(Sprite { name: cut.object, box }) else panic("a cut's piece isn't there")
    (far, near) = box.split(plane)
    sprites[at].box = far
    sprites.push(Sprite { name: cut.object, box: near })
  }

  sprites
}

// The range of x - y, whether or not the place gives it.
fn slant_of(place: ReportedPlace) -> Interval {
  place.x_minus_y else Interval {
    first: place.x.first - place.y.last,
    last: place.x.last - place.y.first,
    includes_first: place.x.includes_first and place.y.includes_last,
    includes_last: place.x.includes_last and place.y.includes_first,
  }
}

fn Interval.has(self, quarters: Int) -> Bool {
  4 * @first + Int(not @includes_first) <= quarters <= 4 * @last - Int(not @includes_last)
}

// Here x and y are in quarters of a unit, and z is in whole units.
fn has_spot(place: ReportedPlace, x: Int, y: Int, z: Int) -> Bool {
  place.z == z and place.x.has(x) and place.y.has(y) and slant_of(place).has(x - y)
}

// A place may have too many positions to try, so this picks those at or beside its corners, and a
// few others.
fn some_spots(place: ReportedPlace, edit rng: random.Rng) -> List<(Int, Int)> {
  (x, y, slant) = (place.x, place.y, slant_of(place))
  corners = [
    (x.first, y.first),
    (y.first + slant.last, y.first),
    (x.last, x.last - slant.last),
    (x.last, y.last),
    (y.last + slant.first, y.last),
    (x.first, x.first - slant.first),
  ]

  // These reach a corner, the six lines that meet there, and the six triangles between those.
  steps = [(0, 0), (1, 0), (2, 1), (1, 1), (1, 2), (0, 1), (-1, 1)]
  var spots = List<(Int, Int)>()
  for (across, down) in corners {
    for (x_step, y_step) in steps {
      spots.push((4 * across + x_step, 4 * down + y_step))
      spots.push((4 * across - x_step, 4 * down - y_step))
    }
  }

  for _ in 0..4 { spots.push((pick(x, edit rng), pick(y, edit rng))) }

  Set.of(spots.filter(spot => has_spot(place, spot.0, spot.1, place.z))).keys()
}

fn pick(interval: Interval, edit rng: random.Rng) -> Int {
  4 * interval.first + rng.below(4 * (interval.last - interval.first) + 1)
}

// There's a position in the place, and at each end of each range or within a unit of it.
fn expect_the_narrowest_ranges(place: ReportedPlace, spots: [(Int, Int)]) {
  for (interval, values) in [
    (place.x, spots.map(spot => spot.0)),
    (place.y, spots.map(spot => spot.1)),
    (slant_of(place), spots.map(spot => spot.0 - spot.1)),
  ] {
    expect values.min()?.floor_div(4) == interval.first
    expect values.max()?.ceil_div(4) == interval.last
    expect values.has(4 * interval.first) == interval.includes_first
    expect values.has(4 * interval.last) == interval.includes_last
  }

  expect place.x_minus_y != slant_of(ReportedPlace { ..place, x_minus_y: none })
}

fn expect_sound_cuts(
  objects: [Object],
  character: Character,
  edit rng: random.Rng,
) -> Report<PlainEnding> {
  solved = solve(objects, character)
  drawn = sprites_of(solved.order)

  // The cuts turn the objects into the pieces that are drawn, and each has a real cycle.
  whole = objects.map(object => Sprite { name: object.name, box: object.box })
  pieces = after_cuts(whole, solved.cuts.map(forced => forced.cut), objects)
  expect pieces.size == drawn.size and drawn.all(sprite => pieces.has(sprite))
  for forced in solved.cuts {
    cycle = forced.cycle
    expect cycle[0] == forced.cut.object
      and solved.cycles.any(knot => cycle.all(it => knot.has(it)))
    for at, near in cycle {
      expect box_of(objects, near).hides(box_of(objects, cycle[(at + 1) % cycle.size]))
    }
  }

  places = solved.ending.value.further_cuts.flat_map(further => further.places)
  for further in solved.ending.value.further_cuts {
    mended = after_cuts(drawn, further.cuts, objects).map(sprite => model.scaled(sprite.box, 4))
    for place in further.places {
      spots = some_spots(place, edit rng)
      expect_the_narrowest_ranges(place, spots)
      for (x, y) in spots {
        expect places.count(other => has_spot(other, x, y, place.z)) == 1
        expect not model.has_cycle(mended + [model.body_in_quarters(character, x, y, place.z)])
      }
    }
  }

  solved
}

// Moves each face by its own amount on a much finer grid, so that few of them line up.
fn roughened(boxes: [Cuboid], unit: Int, edit rng: random.Rng) -> List<Cuboid> {
  boxes.map(box => {
    fine = model.scaled(box, unit)
    [x, y, z] = [fine.x, fine.y, fine.z].map(span => geometry.Span {
      low: span.low + rng.below(unit / 2),
      high: span.high - rng.below(unit / 2),
    }) else panic("there are three axes")

    Cuboid { x, y, z }
  })
}

fn random_scene(seed: u64, unit: Int, edit rng: random.Rng) -> List<Cuboid> {
  jumble = model.jumble(seed, 7, 70)
  if unit == 1 { jumble } else { roughened(jumble, unit, edit rng) }
}

fn random_character(unit: Int, edit rng: random.Rng) -> Character {
  Character {
    width: 1 + rng.below(2 * unit),
    depth: 1 + rng.below(2 * unit),
    height: 1 + rng.below(4 * unit),
  }
}

fn try_a_scene(seed: u64, unit: Int) -> Report<PlainEnding> {
  var rng = random.new(seed)
  boxes = random_scene(seed, unit, edit rng)
  character = random_character(unit, edit rng)
  expect_sound_cuts(named(boxes), character, edit rng)
}

test "the cuts make the pieces, and further cuts are enough, on a grid of any size" (seed: u64) {
  set_time_limit(120s)
  for unit in [1, 8, 50_000_000_000_000] { _ = try_a_scene(seed, unit) }
}

test "those scenes do have slanted places, and pieces that are cut again" {
  set_time_limit(120s)
  reports = List.filled_by(40, seed => try_a_scene(u64(seed), 1000))
  further = reports.flat_map(solved => solved.ending.value.further_cuts)
  expect reports.sum(solved => solved.cuts.size) > 10
  expect further.any(group => group.places.any(place => place.x_minus_y is not none))
  expect further.any(group => group.cuts.size > 1 and group.cuts.any(cut => not cut.is_whole))
}

test "the objects in cycles are listed by name, in the model's groups" (seed: u64) {
  boxes = model.jumble(seed, 8, 60)
  expect solve(named(boxes), Character { width: 1, depth: 1, height: 1 }).cycles
    == model.knots(boxes.map(model.picture)).map(knot => knot.map(id => "box-{id}"))
}

test "a walkable scene keeps its own cuts, and both sections' cuts make its pieces" (seed: u64) {
  set_time_limit(120s)
  var rng = random.new(seed)
  for unit in [1, 8, 50_000_000_000_000] {
    objects = named(random_scene(seed, unit, edit rng))
    characters = List.filled_by(3, _ => random_character(unit, edit rng))
    (solved, plain) = (solve_walkable(objects, characters), solve(objects, characters[0]))
    expect solved.cycles == plain.cycles and solved.cuts == plain.cuts
    expect solved.order == plain.order or not solved.ending.value.character_cuts.is_empty()

    cuts = solved.ending.value.character_cuts.map(made => made.cut)
    expect cuts.map(cut => objects.find_where(it => it.name == cut.object) else -1).is_sorted()
    pieces = after_cuts(sprites_of(plain.order), cuts, objects)
    drawn = sprites_of(solved.order)
    expect pieces.size == drawn.size and drawn.all(sprite => pieces.has(sprite))
  }
}

// Whether any cuts at all would keep the marks. Finding the places is proved to be right.
fn can_keep(boxes: [Cuboid], marked: [Int], characters: [Character]) -> Bool {
  pieces = model.finest_pieces(boxes, marked)
  if model.has_cycle(pieces) { return false }

  drawing = order.arrange(pieces)
  characters.all(character => walking.find_places(drawing, character).is_empty())
}

// With several characters, this is a run with --walkable.
fn refused_mark(boxes: [Cuboid], marked: [Int], characters: [Character]) -> Int? {
  objects = named(boxes, marked)
  {
    if characters.size == 1 {
      _ = solve(objects, characters[0])
    } else {
      _ = solve_walkable(objects, characters)
    }
  } catch BrokenMark(broken) {
    return broken.line_number - 1
  }

  none
}

test "the mark that's refused is the first that no cuts could keep with those above it" (
  seed: u64,
) {
  set_time_limit(120s)
  var rng = random.new(seed)
  boxes = model.jumble(seed, 7, 40)
  for count in [1, 2] {
    characters = List.filled_by(count, _ => random_character(1, edit rng))
    marked = model.some_of(boxes.size, 30 + rng.below(60), seed)
    first = refused_mark(boxes, marked, characters) else boxes.size
    above = marked.filter(id => id < first)

    // The characters only count once the scene can be drawn without them.
    counted = characters.filter(_ => can_keep(boxes, marked, []))
    expect can_keep(boxes, above, counted)
    expect first == boxes.size or not can_keep(boxes, above + [first], counted)
  }
}

// Marks most of the boxes, and then takes off each mark that's refused, as an artist would.
fn marks_that_can_be_kept(boxes: [Cuboid], characters: [Character], seed: u64) -> List<Int> {
  var marked = model.some_of(boxes.size, 70, seed)
  while refused_mark(boxes, marked, characters) is some(refused) {
    expect marked.has(refused)
    marked.retain(id => id != refused)
  }

  marked
}

test "with marks, the cuts are as sound and none is of a marked object, on any grid" (seed: u64) {
  set_time_limit(120s)
  var rng = random.new(seed)
  for unit in [1, 8, 50_000_000_000_000] {
    boxes = random_scene(seed, unit, edit rng)
    characters = List.filled_by(2, _ => random_character(unit, edit rng))
    objects = named(boxes, marks_that_can_be_kept(boxes, characters, seed))
    plain = expect_sound_cuts(objects, characters[0], edit rng)
    solved = solve_walkable(objects, characters)
    cuts = solved.ending.value.character_cuts.map(made => made.cut)
    pieces = after_cuts(sprites_of(plain.order), cuts, objects)
    drawn = sprites_of(solved.order)
    expect pieces.size == drawn.size and drawn.all(sprite => pieces.has(sprite))
  }
}

test "marks on objects that are in no cycle, alone or with the character, change nothing" (
  seed: u64,
) {
  set_time_limit(120s)
  var rng = random.new(seed)
  boxes = model.jumble(seed, 8, 50)
  character = random_character(1, edit rng)
  drawing = order.arrange(boxes)
  chains = Chains(Hiding(drawing.screen), character)
  var in_cycles = Set.of(drawing.knots.join([]))
  for place in walking.find_places(drawing, character).values().join([]) {
    for turn in pieces_that_may_catch(chains, character, place) {
      _ = in_cycles.add(drawing.parts.pieces[turn].object)
    }
  }

  marked = named(boxes, List.filled_by(boxes.size, id => id).filter(id => not in_cycles.has(id)))
  expect solve(marked, character) == solve(named(boxes), character)
  expect solve_walkable(marked, [character]) == solve_walkable(named(boxes), [character])
}
