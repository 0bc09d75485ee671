// The walking character, and the positions where it meets a box in some way. A position is that of
// the character's lowest corner, and each zone is for the level where its feet are at `z`.
import ./geometry { Cuboid, Span, covers }
import ./scene { Length }
import ./zone { Range, Spot, Zone, has }

// Just its size. With a position, it's a Figure in code, and a Body in claims.
pub data Character { width: Length, depth: Length, height: Length }

pub Character is Shown {
  fn text(self) -> Text { "{@width}x{@depth}x{@height}" }
}

pub Character is FromText {
  fn read(text: Str) -> Character? {
    [width, depth, height] = text.split('x').list() else return none
    Character {
      width: try scene.parse_length(width),
      depth: try scene.parse_length(depth),
      height: try scene.parse_length(height),
    }
  }
}

pub fn Character.at(self, x: Int, y: Int, z: Int) -> Cuboid {
  claim is_sized(self, result) and result.x.low == x and result.y.low == y and result.z.low == z

  Cuboid(x, y, z, @width, @depth, @height)
}

// The positions where some area under the character's feet is directly over the box.
pub fn Character.over(self, box: Cuboid) -> Zone {
  claim every body: Body {
    if is_body(self, body, body.box.z.low) { has(result, spot_of(body)) == is_over(body, box) }
  }

  (x, y) = @ranges_over(box)
  Zone.of(x, y, x.minus(y)) else panic("it's over the box at the box's own corner")
}

pub fn Character.in_front_of(self, box: Cuboid, z: Int) -> Zone? {
  claim every body: Body {
    if is_body(self, body, z) { has(result, spot_of(body)) == is_in_front(body, box) }
  }

  if z + @height <= box.z.low { return none }
  (x, y, xy) = @overlapping(box, z)
  (over_x, over_y) = @ranges_over(box)
  Zone.of(
    Range { ..x, first: max(x.first, over_x.first) },
    Range { ..y, first: max(y.first, over_y.first) },
    xy,
  )
}

pub fn Character.behind(self, box: Cuboid, z: Int) -> Zone? {
  claim every body: Body {
    if is_body(self, body, z) { has(result, spot_of(body)) == is_behind(body, box) }
  }

  if box.z.high <= z { return none }
  (x, y, xy) = @overlapping(box, z)
  (over_x, over_y) = @ranges_over(box)
  Zone.of(
    Range { ..x, last: min(x.last, over_x.last) },
    Range { ..y, last: min(y.last, over_y.last) },
    xy,
  )
}

// The zones where it hides the box, and where the box hides it.
pub fn Character.overlap_zones(self, box: Cuboid, z: Int) -> List<Zone> {
  [@in_front_of(box, z), @behind(box, z)].filter_map(zone => zone)
}

// The ranges of x and y where the two overlap, as seen from straight above.
fn Character.ranges_over(self, box: Cuboid) -> (Range, Range) {
  origin = @at(0, 0, 0)
  (overlapping_shifts(origin.x, box.x), overlapping_shifts(origin.y, box.y))
}

// The ranges of x, y and x - y where the two outlines overlap.
fn Character.overlapping(self, box: Cuboid, z: Int) -> (Range, Range, Range) {
  (own, other) = (@at(0, 0, z).outline(), box.outline())
  (
    overlapping_shifts(own.xz, other.xz),
    overlapping_shifts(own.yz, other.yz),
    overlapping_shifts(own.xy, other.xy),
  )
}

// How far one span can be moved so that it overlaps the other.
fn overlapping_shifts(moving: Span, fixed: Span) -> Range {
  Range.between(fixed.low - moving.high, fixed.high - moving.low)
}

// A box that includes the character wherever in the zone it stands.
pub fn Character.sweep(self, zone: Zone, z: Int) -> Cuboid {
  claim every body: Body {
    if is_body(self, body, z) and has(zone, spot_of(body)) {
      every box: Cuboid {
        (if is_in_front(body, box) { covers(result, box) })
          and if is_behind(body, box) { covers(box, result) }
      }
    }
  }

  swept = Cuboid {
    x: Span { low: zone.x.low(), high: zone.x.high() + @width },
    y: Span { low: zone.y.low(), high: zone.y.high() + @depth },
    z: Span { low: z, high: z + @height },
  }

  prove every body: Body {
    every box: Cuboid {
      if encloses(swept, body) {
        (if is_in_front(body, box) { covers(swept, box) })
          and if is_behind(body, box) { covers(box, swept) }
      }
    }
  } by {
    enclosing_box_overlaps(swept, body, box)
  }

  swept
}

// The character at any position: a box on the grid, moved on by a fraction of a unit along x and y.
pub spec data Body { box: Cuboid, x_part: Int, y_part: Int, scale: Int }
  where 0 <= x_part < scale and 0 <= y_part < scale

spec fn is_sized(character: Character, box: Cuboid) -> Bool {
  box.x.high == box.x.low + character.width
    and box.y.high == box.y.low + character.depth
    and box.z.high == box.z.low + character.height
}

// The body is the character, somewhere on the level where its feet are at `z`.
pub spec fn is_body(character: Character, body: Body, z: Int) -> Bool {
  is_sized(character, body.box) and body.box.z.low == z
}

pub spec fn spot_of(body: Body) -> Spot {
  (x, y) = (body.box.x.low, body.box.y.low)
  Spot {
    x: 2 * x + Int(body.x_part > 0),
    y: 2 * y + Int(body.y_part > 0),
    xy: 2 * (x - y) + Int(body.x_part > body.y_part) - Int(body.x_part < body.y_part),
  }
}

// The two have some area in common as seen from straight above, whatever their heights.
pub spec fn is_over(body: Body, box: Cuboid) -> Bool {
  (own, scale) = (body.box, body.scale)
  own.x.low * scale + body.x_part < box.x.high * scale
    and box.x.low * scale < own.x.high * scale + body.x_part
    and own.y.low * scale + body.y_part < box.y.high * scale
    and box.y.low * scale < own.y.high * scale + body.y_part
}

pub spec fn shares_space(body: Body, box: Cuboid) -> Bool {
  is_over(body, box) and body.box.z.overlaps(box.z)
}

pub spec fn is_in_front(body: Body, box: Cuboid) -> Bool {
  covers_if_moved(body.box, box, body.x_part, body.y_part, body.scale)
}

pub spec fn is_behind(body: Body, box: Cuboid) -> Bool {
  covers_if_moved(box, body.box, -body.x_part, -body.y_part, body.scale)
}

// This is `covers` in units of 1 / `scale`, once `near` is moved by x and y of those units.
spec fn covers_if_moved(near: Cuboid, far: Cuboid, x: Int, y: Int, scale: Int) -> Bool {
  reached = max(
    max((near.x.low - far.x.high) * scale + x, (near.y.low - far.y.high) * scale + y),
    (near.z.low - far.z.high) * scale,
  )

  passed = min(
    min((near.x.high - far.x.low) * scale + x, (near.y.high - far.y.low) * scale + y),
    (near.z.high - far.z.low) * scale,
  )

  max(reached, 0) < passed
}

// The box includes all of the body.
spec fn encloses(outer: Cuboid, body: Body) -> Bool {
  own = body.box
  outer.x.low <= own.x.low
    and outer.y.low <= own.y.low
    and own.x.high + Int(body.x_part > 0) <= outer.x.high
    and own.y.high + Int(body.y_part > 0) <= outer.y.high
    and outer.z == own.z
}

proof fn enclosing_box_overlaps(outer: Cuboid, body: Body, box: Cuboid) {
  require encloses(outer, body)
  claim if is_in_front(body, box) { covers(outer, box) }
  claim if is_behind(body, box) { covers(box, outer) }
}

// The terms above mean just what those for whole boxes do, once the units are fine enough for the
// body to be one. At a whole position, with a scale of 1, they're the same.
pub proof fn same_in_finer_units(body: Body, box: Cuboid, fine_body: Cuboid, fine_box: Cuboid) {
  require is_scaled(fine_body, body.box, body.scale, body.x_part, body.y_part)
  require is_scaled(fine_box, box, body.scale, 0, 0)
  claim is_in_front(body, box) == covers(fine_body, fine_box)
  claim is_behind(body, box) == covers(fine_box, fine_body)
  claim shares_space(body, box) == fine_body.shares_space_with(fine_box)
  claim is_over(body, box)
    == (fine_body.x.overlaps(fine_box.x) and fine_body.y.overlaps(fine_box.y))
}

// `fine` is the box in units of 1 / `scale`, moved by x and y of those units.
spec fn is_scaled(fine: Cuboid, box: Cuboid, scale: Int, x: Int, y: Int) -> Bool {
  fine.x.low == box.x.low * scale + x
    and fine.x.high == box.x.high * scale + x
    and fine.y.low == box.y.low * scale + y
    and fine.y.high == box.y.high * scale + y
    and fine.z.low == box.z.low * scale
    and fine.z.high == box.z.high * scale
}
