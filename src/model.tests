// A slow model of the view for tests, which works on unit cubes and knows nothing about outlines.
import random
import ./character { Character }
import ./geometry { Axis, Cuboid, Plane }
import ./zone { Range, Zone }

pub fn cells(box: Cuboid) -> List<(Int, Int, Int)> {
  var found = List<(Int, Int, Int)>()
  for x in box.x.low..box.x.high {
    for y in box.y.low..box.y.high {
      for z in box.z.low..box.z.high { found.push((x, y, z)) }
    }
  }

  found
}

// The screen is tiled with triangles, and a unit cube covers the six around one corner. This maps
// each triangle that the box covers to how near one of its cubes there is.
pub type Picture = Map<(Int, Int, Bool), Int>

pub fn picture(box: Cuboid) -> Picture {
  var nearness = Picture()
  for (x, y, z) in cells(box) {
    (a, b) = (x - z, y - z)
    for triangle in [
      (a, b, true),
      (a, b, false),
      (a - 1, b - 1, true),
      (a - 1, b - 1, false),
      (a - 1, b, true),
      (a, b - 1, false),
    ] {
      nearness[triangle] = x + y + z
    }
  }

  nearness
}

// The two boxes mustn't share a cell.
pub fn is_in_front(near: Picture, far: Picture) -> Bool {
  near.any((triangle, nearness) => far.get(triangle) is some(other) and other < nearness)
}

pub fn share_a_cell(a: Cuboid, b: Cuboid) -> Bool { Set.of(cells(a)).has_any(Set.of(cells(b))) }

// The default character.
pub const person = Character { width: 1, depth: 1, height: 2 }

// Three bars, each along one axis. Each hides the next, and the last hides the first.
pub const pinwheel = [Cuboid(0, 1, 0, 3, 1, 1), Cuboid(1, 0, 0, 1, 1, 3), Cuboid(0, 0, 1, 1, 3, 1)]

// These two have no cycle, but a person at x=1.5 y=1.25 hides the post, which hides the
// rail, which hides the character.
pub const rail_and_post = [Cuboid(1, 0, 2, 1, 4, 1), Cuboid(2, 0, 0, 1, 1, 5)]

// A beam hides a crate, which hides a post, which hides a rail, which hides the beam. The crate is
// one cube, so it can't be cut, but without it there's no cycle.
pub const ring_with_a_crate = [
  Cuboid(-4, 6, 5, 9, 1, 2),
  Cuboid(3, 4, 7, 1, 4, 1),
  Cuboid(4, 4, 2, 1, 1, 6),
  Cuboid(4, 5, 4, 1, 1, 1),
]

// The pictures that are on cycles, grouped with those that they lead to and that lead back to them.
pub fn knots(pictures: [Picture]) -> List<List<Int>> {
  var leads_to = pictures.map(near => pictures.map(far => is_in_front(near, far)))
  for middle in 0..pictures.size {
    for from in 0..pictures.size {
      for to in 0..pictures.size {
        if leads_to[from][middle] and leads_to[middle][to] { leads_to[from][to] = true }
      }
    }
  }

  ids = List.filled_by(pictures.size, id => id)
  var groups = List<List<Int>>()
  for id in ids.filter(id => leads_to[id][id]) {
    groups.push_unique(ids.filter(other => leads_to[id][other] and leads_to[other][id]))
  }

  groups
}

// Whether one of the boxes has a cell on one side of the plane, and none opposite it on the other.
pub fn is_a_face(plane: Plane, boxes: [Cuboid]) -> Bool {
  boxes.any(box => {
    layers = cells(box).map(((x, y, z)) => [x, y, z][Int(plane.axis)])
    layers.has(plane.at - 1) != layers.has(plane.at)
  })
}

// Whether no order suits these boxes, which is so if some are left once all that can be drawn are.
// Unlike the rest of the model, this uses `hides`, so that it can take boxes of any size.
pub fn has_cycle(boxes: [Cuboid]) -> Bool {
  var left = copy boxes
  while left.find_where(near => left.all(far => far == near or not near.hides(far))) is some(free) {
    _ = left.remove(free)
  }

  not left.is_empty()
}

// Cuts all but the marked boxes along every face in the scene. A cut never makes a cycle, so if
// these pieces have one, then so do any others that keep the marks.
pub fn finest_pieces(boxes: [Cuboid], marked: [Int]) -> List<Cuboid> {
  var pieces = List<Cuboid>()
  for id, box in boxes {
    if not marked.has(id) { pieces.push(box) }
  }

  for box in boxes {
    for axis in Axis.all {
      for at in [box.along(axis).low, box.along(axis).high] {
        pieces = pieces.flat_map(piece => cut_if_crossed(piece, Plane { axis, at }))
      }
    }
  }

  pieces + marked.map(id => boxes[id])
}

fn cut_if_crossed(box: Cuboid, plane: Plane) -> List<Cuboid> {
  if not box.straddles(plane) { return [box] }
  (far, near) = box.split(plane)
  [far, near]
}

// About that share of the numbers below `count`, in order.
pub fn some_of(count: Int, percent: Int, seed: u64) -> List<Int> {
  var rng = random.new(i128(seed) + percent)
  List.filled_by(count, id => id).filter(_ => rng.below(100) < percent)
}

// Bars and plates, packed into a cube. Those shapes make cycles far more often than blocks do.
pub fn jumble(seed: u64, side: Int, tries: Int) -> List<Cuboid> {
  var rng = random.new(seed), boxes = List<Cuboid>(), filled = Set<(Int, Int, Int)>()
  for _ in 0..tries {
    var sizes = [1, 1 + rng.below(2), 3 + rng.below(side)]
    rng.shuffle(edit sizes)
    corner = sizes.map(size => rng.below(side) - size / 2)
    box = Cuboid(corner[0], corner[1], corner[2], sizes[0], sizes[1], sizes[2])
    if not cells(box).any(cell => filled.has(cell)) {
      filled.extend(cells(box))
      boxes.push(box)
    }
  }

  boxes
}

pub fn scaled(box: Cuboid, factor: Int) -> Cuboid {
  Cuboid(
    box.x.low * factor,
    box.y.low * factor,
    box.z.low * factor,
    box.x.size() * factor,
    box.y.size() * factor,
    box.z.size() * factor,
  )
}

pub fn moved(box: Cuboid, x: Int, y: Int, z: Int) -> Cuboid {
  Cuboid(box.x.low + x, box.y.low + y, box.z.low + z, box.x.size(), box.y.size(), box.z.size())
}

// The tests give positions in quarters of a unit, since the program itself uses thirds. This is the
// character at one, in a scene that's scaled by 4. Only z is in whole units.
pub fn body_in_quarters(character: Character, x: Int, y: Int, z: Int) -> Cuboid {
  Cuboid(x, y, 4 * z, 4 * character.width, 4 * character.depth, 4 * character.height)
}

// Whether a body is on the ground or on top of one of the boxes, and isn't inside any.
pub fn can_stand(body: Cuboid, boxes: [Cuboid]) -> Bool {
  lowered = moved(body, 0, 0, -1)
  (body.z.low == 0 or boxes.any(box => box.shares_space_with(lowered)))
    and not boxes.any(box => box.shares_space_with(body))
}

// The positions where the character can stand but has no order, with x and y in quarters. This
// tries each one in a square around the scene, on the ground and level with each top.
pub fn caught_spots(pieces: [Cuboid], character: Character) -> List<(Int, Int, Int)> {
  boxes = pieces.map(piece => scaled(piece, 4))
  var found = List<(Int, Int, Int)>()
  for z in Set.of([0] + pieces.map(piece => piece.z.high)) {
    floors = boxes.filter(box => box.z.high == 4 * z)
    for x in -64..56 {
      for y in -64..56 {
        body = body_in_quarters(character, x, y, z)
        if (z == 0 or floors.any(box => box.x.overlaps(body.x) and box.y.overlaps(body.y)))
            and not boxes.any(box => box.shares_space_with(body))
            and boxes.any(box => box.hides(body))
            and has_cycle(boxes + [body]) {
          found.push((x, y, z))
        }
      }
    }
  }

  found.sorted()
}

pub fn notch_of(quarters: Int) -> Int { quarters.floor_div(4) + quarters.ceil_div(4) }

pub fn is_in_zone(area: Zone, x: Int, y: Int) -> Bool {
  is_in_range(area.x, x) and is_in_range(area.y, y) and is_in_range(area.xy, x - y)
}

fn is_in_range(range: Range, quarters: Int) -> Bool {
  range.first <= notch_of(quarters) <= range.last
}

// All the zone's positions that are on the grid of quarters, in order.
pub fn quarters_in(area: Zone) -> List<(Int, Int)> {
  var found = List<(Int, Int)>()
  for x in 2 * area.x.first - 4..=2 * area.x.last + 4 {
    for y in 2 * area.y.first - 4..=2 * area.y.last + 4 {
      if is_in_zone(area, x, y) { found.push((x, y)) }
    }
  }

  found
}
