// Sets of whole-number positions on one level. The positions where a character overlaps a box on
// screen make a hexagon, so working with hexagons costs the same however fine the grid is.

// Both ends are included. It's empty if they're the wrong way round.
pub data Range { first: Int, last: Int }

fn Range.is_empty(self) -> Bool { @first > @last }

pub fn Range.meet(self, other: Range) -> Range {
  Range { first: max(@first, other.first), last: min(@last, other.last) }
}

fn Range.join(self, other: Range) -> Range {
  Range { first: min(@first, other.first), last: max(@last, other.last) }
}

fn Range.plus(self, other: Range) -> Range {
  Range { first: @first + other.first, last: @last + other.last }
}

pub fn Range.minus(self, other: Range) -> Range {
  Range { first: @first - other.last, last: @last - other.first }
}

// The positions whose x, y and x - y are all in range. There's at least one, and each range is as
// narrow as it can be, so two zones are equal if they have the same positions.
pub type Zone { pub readonly x: Range, pub readonly y: Range, pub readonly xy: Range }
  where y.first + xy.first <= x.first <= x.last <= y.last + xy.last
    and x.first - xy.last <= y.first <= y.last <= x.last - xy.first
    and x.first - y.last <= xy.first <= xy.last <= x.last - y.first

// Returns none if no position is in all three ranges.
pub fn Zone.of(x: Range, y: Range, xy: Range) -> Zone? {
  claim every spot: Spot { has(result, spot) == is_in_ranges(x, y, xy, spot) }

  (across, down, slant) = (x.meet(y.plus(xy)), y.meet(x.minus(xy)), xy.meet(x.minus(y)))
  if across.is_empty() or down.is_empty() or slant.is_empty() { return none }
  Zone { x: across, y: down, xy: slant }
}

pub fn Zone.meet(self, other: Zone) -> Zone? {
  claim every spot: Spot { has(result, spot) == (has(self, spot) and has(other, spot)) }

  Zone.of(@x.meet(other.x), @y.meet(other.y), @xy.meet(other.xy))
}

// The smallest zone that includes both.
pub fn Zone.join(self, other: Zone) -> Zone {
  claim is_within(self, result) and is_within(other, result)
  claim every outer: Zone {
    if is_within(self, outer) and is_within(other, outer) { is_within(result, outer) }
  }

  Zone { x: @x.join(other.x), y: @y.join(other.y), xy: @xy.join(other.xy) }
}

pub fn Zone.overlaps(self, other: Zone) -> Bool {
  claim result == not is_apart(self, other)

  prove if @meet(other) is not none { not is_apart(self, other) } by {
    if @meet(other) is some(both) { has_its_corners(both) }
  }

  @meet(other) is not none
}

pub fn Zone.includes(self, other: Zone) -> Bool {
  claim result == is_within(other, self)

  @join(other) == self
}

pub fn Zone.is_rectangle(self) -> Bool {
  claim result == every spot: Spot {
    has(self, spot) == (@x.first <= spot.x <= @x.last and @y.first <= spot.y <= @y.last)
  }

  // The two corners of the rectangle that a slanted side would cut off.
  prove (@xy == @x.minus(@y))
    == (has(self, Spot { x: @x.first, y: @y.last }) and has(self, Spot { x: @x.last, y: @y.first }))
  @xy == @x.minus(@y)
}

// One of the zone's positions.
pub fn Zone.corner(self) -> (Int, Int) {
  claim has(self, Spot { x: result.0, y: result.1 })

  (@x.first, @y.first)
}

type Direction = x | y | xy

fn Zone.along(self, direction: Direction) -> Range {
  match direction {
    :x => @x
    :y => @y
    :xy => @xy
  }
}

fn Zone.narrowed(self, direction: Direction, range: Range) -> Zone? {
  match direction {
    :x => Zone.of(range, @y, @xy)
    :y => Zone.of(@x, range, @xy)
    :xy => Zone.of(@x, @y, range)
  }
}

// The part before `at`, and the part from `at` on. Returns none if either would be empty.
fn Zone.split(self, direction: Direction, at: Int) -> (Zone, Zone)? {
  claim (result is not none) == (@along(direction).first < at <= @along(direction).last)
  claim if result is some((first, second)) { are_halves(first, second, self) }

  range = @along(direction)
  (
    try @narrowed(direction, Range { first: range.first, last: at - 1 }),
    try @narrowed(direction, Range { first: at, last: range.last }),
  )
}

// Splits this zone along the middle one of the others' sides that cross it. Returns none if there's
// no such side, and then each of the others includes either all of it or none of it.
pub fn Zone.split_by(self, others: [Zone]) -> (Zone, Zone)? {
  claim (result is none) == every other in others { is_all_or_nothing(self, other) }
  claim if result is some((first, second)) { are_halves(first, second, self) }

  partial = others.filter(other => not other.includes(self) and other.overlaps(self))
  prove every other in partial { not is_within(self, other) and not is_apart(self, other) }
  (across, down) = (@sides_crossing(partial, :x), @sides_crossing(partial, :y))

  // A slanted side comes last, since rectangles are easier to read.
  if across.size > down.size { return @split(:x, try median(across)) }
  if down.size > 0 { return @split(:y, try median(down)) }
  @split(:xy, try median(@sides_crossing(partial, :xy)))
}

fn Zone.sides_crossing(self, others: [Zone], direction: Direction) -> List<Int> {
  claim if every other in others { not is_apart(self, other) } {
    every side in result { @along(direction).first < side <= @along(direction).last }
  }

  claim result.is_empty() == every other in others {
    other.along(direction).first <= @along(direction).first
      and @along(direction).last <= other.along(direction).last
  }

  own = @along(direction)
  var sides = List<Int>()
  for other in others {
    range = other.along(direction)
    if range.first > own.first { sides.push(range.first) }
    if range.last < own.last { sides.push(range.last + 1) }
  }

  sides
}

fn median(take numbers: List<Int>) -> Int? {
  claim (result is none) == (old numbers).is_empty()
  claim if result is some(middle) { (old numbers).has(middle) }

  numbers.sort()
  numbers.get(numbers.size / 2)
}

// If the two zones are the halves of one, this returns it.
pub fn Zone.merged_with(self, other: Zone) -> Zone? {
  claim if result is some(merged) { are_halves(self, other, merged) }

  whole = @join(other)
  for direction in Direction.all {
    halves = whole.split(direction, max(@along(direction).first, other.along(direction).first))
    if halves == (self, other) or halves == (other, self) { return whole }
  }

  none
}

pub spec data Spot { x: Int, y: Int }

pub spec fn is_in_ranges(x: Range, y: Range, xy: Range, spot: Spot) -> Bool {
  x.first <= spot.x <= x.last
    and y.first <= spot.y <= y.last
    and xy.first <= spot.x - spot.y <= xy.last
}

pub spec fn has(zone: Zone?, spot: Spot) -> Bool {
  zone is some(it) and is_in_ranges(it.x, it.y, it.xy, spot)
}

pub spec fn is_within(inner: Zone, outer: Zone) -> Bool {
  every spot: Spot {
    if has(inner, spot) { has(outer, spot) }
  }
}

// The other zone has either all of this one's positions or none of them.
pub spec fn is_all_or_nothing(zone: Zone, other: Zone) -> Bool {
  is_within(zone, other) or is_apart(zone, other)
}

pub spec fn is_apart(zone: Zone, other: Zone) -> Bool {
  every spot: Spot { not (has(zone, spot) and has(other, spot)) }
}

// Each position of the whole is in exactly one of the halves, and they have no others.
pub spec fn are_halves(first: Zone, second: Zone, whole: Zone) -> Bool {
  every spot: Spot {
    Int(has(first, spot)) + Int(has(second, spot)) == Int(has(whole, spot))
  }
}

// A zone has all six of its corners, so it reaches both ends of each range.
proof fn has_its_corners(zone: Zone) {
  claim has(zone, Spot { x: zone.x.first, y: zone.y.first })
  claim has(zone, Spot { x: zone.y.first + zone.xy.last, y: zone.y.first })
  claim has(zone, Spot { x: zone.x.last, y: zone.x.last - zone.xy.last })
  claim has(zone, Spot { x: zone.x.last, y: zone.y.last })
  claim has(zone, Spot { x: zone.y.last + zone.xy.first, y: zone.y.last })
  claim has(zone, Spot { x: zone.x.first, y: zone.x.first - zone.xy.first })
}

proof fn ranges_decide(inner: Zone, outer: Zone) {
  about is_within(inner, outer)
  claim is_within(inner, outer)
    == (outer.x.first <= inner.x.first
      and inner.x.last <= outer.x.last
      and outer.y.first <= inner.y.first
      and inner.y.last <= outer.y.last
      and outer.xy.first <= inner.xy.first
      and inner.xy.last <= outer.xy.last)

  has_its_corners(inner)
}
