// The walking character, and the positions where it meets a box in some way. A position is that of
// the character's lowest corner, and each zone is for the level where its feet are at `z`.
import ./geometry { Cuboid, Point, Span, covers, has_cell }
import ./scene { Length }
import ./zone { Range, Spot, Zone, has }

pub data Character { width: Length, depth: Length, height: Length }

pub Character is Shown {
  fn text(self) -> Text { "{@width}x{@depth}x{@height}" }
}

pub Character is FromText {
  misfit = "must be WIDTHxDEPTHxHEIGHT, such as 1x1x2, each from 1 to 10^15"

  fn read(text: Str) -> Character? {
    [width, depth, height] = text.split('x').list() else return none
    Character {
      width: try scene.parse_length(width),
      depth: try scene.parse_length(depth),
      height: try scene.parse_length(height),
    }
  }
}

pub fn Character.at(self, x: Int, y: Int, z: Int) -> Cuboid {
  claim is_body(self, result, z) and spot_of(result) == Spot { x, y }

  Cuboid(x, y, z, @width, @depth, @height)
}

// The positions where at least one cell under the character's feet is directly over the box.
pub fn Character.over(self, box: Cuboid) -> Zone {
  claim every body: Cuboid {
    if is_body(self, body, body.z.low) { has(result, spot_of(body)) == is_over(body, box) }
  }

  origin = @at(0, 0, 0)
  (x, y) = (overlapping_shifts(origin.x, box.x), overlapping_shifts(origin.y, box.y))
  Zone.of(x, y, x.minus(y)) else panic("it's over the box at the box's own corner")
}

pub fn Character.in_front_of(self, box: Cuboid, z: Int) -> Zone? {
  claim every body: Cuboid {
    if is_body(self, body, z) { has(result, spot_of(body)) == covers(body, box) }
  }

  if z + @height <= box.z.low { return none }
  (x, y, xy) = @overlapping(box, z)
  Zone.of(
    Range { ..x, first: max(x.first, box.x.low - @width + 1) },
    Range { ..y, first: max(y.first, box.y.low - @depth + 1) },
    xy,
  )
}

pub fn Character.behind(self, box: Cuboid, z: Int) -> Zone? {
  claim every body: Cuboid {
    if is_body(self, body, z) { has(result, spot_of(body)) == covers(box, body) }
  }

  if box.z.high <= z { return none }
  (x, y, xy) = @overlapping(box, z)
  Zone.of(
    Range { ..x, last: min(x.last, box.x.high - 1) },
    Range { ..y, last: min(y.last, box.y.high - 1) },
    xy,
  )
}

// The ranges of x, y and x - y where the two outlines overlap.
fn Character.overlapping(self, box: Cuboid, z: Int) -> (Range, Range, Range) {
  (own, other) = (@at(0, 0, z).outline(), box.outline())
  (
    overlapping_shifts(own.xz, other.xz),
    overlapping_shifts(own.yz, other.yz),
    overlapping_shifts(own.xy, other.xy),
  )
}

// How far one span can be moved so that it overlaps the other.
fn overlapping_shifts(moving: Span, fixed: Span) -> Range {
  Range { first: fixed.low - moving.high + 1, last: fixed.high - moving.low - 1 }
}

// A box that includes the character wherever in the zone it stands.
pub fn Character.sweep(self, zone: Zone, z: Int) -> Cuboid {
  claim every body: Cuboid {
    if is_body(self, body, z) and has(zone, spot_of(body)) {
      every cell: Point {
        if has_cell(body, cell) { has_cell(result, cell) }
      }
    }
  }

  Cuboid {
    x: Span { low: zone.x.first, high: zone.x.last + @width },
    y: Span { low: zone.y.first, high: zone.y.last + @depth },
    z: Span { low: z, high: z + @height },
  }
}

// The box is the character, somewhere on the level where its feet are at `z`.
pub spec fn is_body(character: Character, body: Cuboid, z: Int) -> Bool {
  body.x.high == body.x.low + character.width
    and body.y.high == body.y.low + character.depth
    and body.z.low == z
    and body.z.high == z + character.height
}

pub spec fn spot_of(body: Cuboid) -> Spot { Spot { x: body.x.low, y: body.y.low } }

// The two have a column of cells in common, whatever their heights.
pub spec fn is_over(body: Cuboid, box: Cuboid) -> Bool {
  max(body.x.low, box.x.low) < min(body.x.high, box.x.high)
    and max(body.y.low, box.y.low) < min(body.y.high, box.y.high)
}
