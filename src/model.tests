// A slow model of the view for tests, which works on unit cubes and knows nothing about outlines.
import ./geometry { Cuboid }

pub fn cells(box: Cuboid) -> List<(Int, Int, Int)> {
  var found = List<(Int, Int, Int)>()
  for x in box.x.low..box.x.high {
    for y in box.y.low..box.y.high {
      for z in box.z.low..box.z.high { found.push((x, y, z)) }
    }
  }

  found
}

// The screen is tiled with triangles, and a unit cube covers the six around one corner. This maps
// each triangle that the box covers to how near one of its cubes there is.
pub type Picture = Map<(Int, Int, Bool), Int>

pub fn picture(box: Cuboid) -> Picture {
  var nearness = Picture()
  for (x, y, z) in cells(box) {
    (a, b) = (x - z, y - z)
    for triangle in [
      (a, b, true),
      (a, b, false),
      (a - 1, b - 1, true),
      (a - 1, b - 1, false),
      (a - 1, b, true),
      (a, b - 1, false),
    ] {
      nearness[triangle] = x + y + z
    }
  }

  nearness
}

// The two boxes mustn't share a cell.
pub fn is_in_front(near: Picture, far: Picture) -> Bool {
  near.any((triangle, nearness) => far.get(triangle) is some(other) and other < nearness)
}

pub fn share_a_cell(a: Cuboid, b: Cuboid) -> Bool { Set.of(cells(a)).has_any(Set.of(cells(b))) }

// Three bars, each along one axis. Each hides the next, and the last hides the first.
pub const pinwheel = [Cuboid(0, 1, 0, 3, 1, 1), Cuboid(1, 0, 0, 1, 1, 3), Cuboid(0, 0, 1, 1, 3, 1)]
