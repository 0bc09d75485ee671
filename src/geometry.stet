// Boxes on the grid, and which of them hide which.
//
// x and y run along the ground, and z is up. The viewer looks from where all three are large, so a
// line of sight comes nearer by adding the same amount to x, y and z.

pub type Axis = x | y | z

// From `low` up to `high`. As a set of whole numbers, it has `low` and not `high`.
pub data Span { low: Int, high: Int } where low < high

pub fn Span.size(self) -> Int { @high - @low }

// Spans that only touch don't overlap.
pub fn Span.overlaps(self, other: Span) -> Bool { @low < other.high and other.low < @high }

// Whether `at` is inside the span, and not at either end.
pub fn Span.straddles(self, at: Int) -> Bool { @low < at < @high }

// The smallest span that includes both.
pub fn Span.join(self, other: Span) -> Span {
  Span { low: min(@low, other.low), high: max(@high, other.high) }
}

// The values that a - b takes, for a in this span and b in the other.
fn Span.minus(self, other: Span) -> Span {
  Span { low: @low - other.high, high: @high - other.low }
}

fn Span.scaled(self, factor: Int) -> Span { Span { low: @low * factor, high: @high * factor } }

fn Span.moved(self, shift: Int) -> Span { Span { low: @low + shift, high: @high + shift } }

fn Span.unscaled(self, factor: Int) -> Span {
  require factor > 0, @low % factor == 0, @high % factor == 0

  Span { low: @low / factor, high: @high / factor }
}

pub data Cuboid { x: Span, y: Span, z: Span }

pub fn Cuboid.new(x: Int, y: Int, z: Int, width: Int, depth: Int, height: Int) -> Cuboid {
  require width > 0, depth > 0, height > 0
  claim result.x.low == x and result.y.low == y and result.z.low == z
  claim result.x.high == x + width and result.y.high == y + depth and result.z.high == z + height

  Cuboid {
    x: Span { low: x, high: x + width },
    y: Span { low: y, high: y + depth },
    z: Span { low: z, high: z + height },
  }
}

pub fn Cuboid.along(self, axis: Axis) -> Span {
  match axis {
    :x => @x
    :y => @y
    :z => @z
  }
}

// The same box, in units that are `factor` times finer.
pub fn Cuboid.scaled(self, factor: Int) -> Cuboid {
  Cuboid { x: @x.scaled(factor), y: @y.scaled(factor), z: @z.scaled(factor) }
}

pub fn Cuboid.moved(self, x: Int, y: Int) -> Cuboid {
  Cuboid { ..self, x: @x.moved(x), y: @y.moved(y) }
}

// The reverse of `scaled`.
pub fn Cuboid.unscaled(self, factor: Int) -> Cuboid {
  Cuboid { x: @x.unscaled(factor), y: @y.unscaled(factor), z: @z.unscaled(factor) }
}

// A box's six-sided outline on screen. The differences x - y, x - z and y - z don't change along a
// line of sight, and the range of each lies between one pair of the hexagon's parallel sides.
pub data Outline { xy: Span, xz: Span, yz: Span }

pub fn Cuboid.outline(self) -> Outline {
  Outline { xy: @x.minus(@y), xz: @x.minus(@z), yz: @y.minus(@z) }
}

pub fn Outline.overlaps(self, other: Outline) -> Bool {
  @xy.overlaps(other.xy) and @xz.overlaps(other.xz) and @yz.overlaps(other.yz)
}

pub fn Outline.join(self, other: Outline) -> Outline {
  Outline { xy: @xy.join(other.xy), xz: @xz.join(other.xz), yz: @yz.join(other.yz) }
}

// Whether some of this box is in front of some of the other, on screen. Two boxes that share space
// each hide the other.
pub fn Cuboid.hides(self, other: Cuboid) -> Bool {
  claim result == covers(self, other)

  other.x.low < @x.high
    and other.y.low < @y.high
    and other.z.low < @z.high
    and @outline().overlaps(other.outline())
}

pub fn Cuboid.shares_space_with(self, other: Cuboid) -> Bool {
  claim result == (covers(self, other) and covers(other, self))
  claim result == share_a_cell(self, other)

  spec lowest = Point {
    x: max(@x.low, other.x.low),
    y: max(@y.low, other.y.low),
    z: max(@z.low, other.z.low),
  }

  prove share_a_cell(self, other) == (has_cell(self, lowest) and has_cell(other, lowest))
  @x.overlaps(other.x) and @y.overlaps(other.y) and @z.overlaps(other.z)
}

// The grid plane where the coordinate on `axis` is `at`.
pub data Plane { axis: Axis, at: Int }

pub fn Cuboid.straddles(self, plane: Plane) -> Bool { @along(plane.axis).straddles(plane.at) }

// Of a box that this one hides, it hides nothing on the viewer's side of this plane. It would if
// the plane were any farther away.
pub fn Cuboid.edge_of_shadow(self, hidden: Cuboid, axis: Axis) -> Plane {
  claim result.axis == axis
  claim every at: Int {
    plane = Plane { axis, at }
    if covers(self, hidden) and hidden.straddles(plane) {
      covers(self, hidden.split(plane).1) == (at < result.at)
    }
  }

  gap = max(@x.low - hidden.x.high, max(@y.low - hidden.y.high, @z.low - hidden.z.high))
  Plane { axis, at: @along(axis).high - max(gap, 0) }
}

// Returns the part that's beyond the plane, and then the part on the viewer's side of it.
pub fn Cuboid.split(self, plane: Plane) -> (Cuboid, Cuboid) {
  require @straddles(plane)
  claim every cell: Point {
    Int(has_cell(result.0, cell)) + Int(has_cell(result.1, cell)) == Int(has_cell(self, cell))
  }

  claim not covers(result.0, result.1)

  whole = @along(plane.axis)
  far = Span { low: whole.low, high: plane.at }
  near = Span { low: plane.at, high: whole.high }
  match plane.axis {
    :x => (Cuboid { ..self, x: far }, Cuboid { ..self, x: near })
    :y => (Cuboid { ..self, y: far }, Cuboid { ..self, y: near })
    :z => (Cuboid { ..self, z: far }, Cuboid { ..self, z: near })
  }
}

pub spec data Point { x: Int, y: Int, z: Int }

// Whether the box has the unit cube whose lowest corner is `cell`.
pub spec fn has_cell(box: Cuboid, cell: Point) -> Bool {
  box.x.low <= cell.x < box.x.high
    and box.y.low <= cell.y < box.y.high
    and box.z.low <= cell.z < box.z.high
}

pub spec fn has_face(box: Cuboid, plane: Plane) -> Bool {
  plane.at == box.along(plane.axis).low or plane.at == box.along(plane.axis).high
}

pub spec fn share_a_cell(a: Cuboid, b: Cuboid) -> Bool {
  any cell: Point { has_cell(a, cell) and has_cell(b, cell) }
}

// Moving `far` toward the viewer by some distance makes it run into `near`: it has reached it on
// every axis before it has passed it on any. The two lemmas below tie this to lines of sight.
pub spec fn covers(near: Cuboid, far: Cuboid) -> Bool {
  reached = max(near.x.low - far.x.high, max(near.y.low - far.y.high, near.z.low - far.z.high))
  passed = min(near.x.high - far.x.low, min(near.y.high - far.y.low, near.z.high - far.z.low))
  max(reached, 0) < passed
}

pub spec fn is_back_to_front(boxes: [Cuboid]) -> Bool {
  every earlier in 0..boxes.size {
    every later in earlier + 1..boxes.size { not covers(boxes[earlier], boxes[later]) }
  }
}

// Whether a point is strictly inside the box, if it's measured in units of 1 / `scale`.
spec fn is_inside(box: Cuboid, point: Point, scale: Int) -> Bool {
  box.x.low * scale < point.x < box.x.high * scale
    and box.y.low * scale < point.y < box.y.high * scale
    and box.z.low * scale < point.z < box.z.high * scale
}

// Two points on one line of sight, of which the second is `distance` nearer on every axis.
pub spec data SightLine { from: Point, distance: Int, scale: Int }

pub spec fn is_blocked(line: SightLine, near: Cuboid, far: Cuboid) -> Bool {
  to = Point {
    x: line.from.x + line.distance,
    y: line.from.y + line.distance,
    z: line.from.z + line.distance,
  }

  line.scale > 0
    and line.distance > 0
    and is_inside(far, line.from, line.scale)
    and is_inside(near, to, line.scale)
}

// No overlap is missed, however small.
pub proof fn blocking_is_covering(line: SightLine, near: Cuboid, far: Cuboid) {
  require is_blocked(line, near, far)
  claim covers(near, far)
}

// No overlap is made up.
pub proof fn covering_is_blocking(near: Cuboid, far: Cuboid) {
  require covers(near, far)
  claim any line: SightLine { is_blocked(line, near, far) }

  passed = min(near.x.high - far.x.low, min(near.y.high - far.y.low, near.z.high - far.z.low))
  distance = 4 * passed - 2
  from = Point {
    x: max(4 * far.x.low, 4 * near.x.low - distance) + 1,
    y: max(4 * far.y.low, 4 * near.y.low - distance) + 1,
    z: max(4 * far.z.low, 4 * near.z.low - distance) + 1,
  }

  prove is_blocked(SightLine { from, distance, scale: 4 }, near, far)
}
