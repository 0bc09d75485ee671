// Sets of whole-number positions on one level. The positions where a character overlaps a box on
// screen make a hexagon, so working with hexagons costs the same however fine the grid is.

// Both ends are included. It's empty if they're the wrong way round.
pub data Range { first: Int, last: Int }

pub fn Range.meet(self, other: Range) -> Range {
  Range { first: max(@first, other.first), last: min(@last, other.last) }
}

fn Range.join(self, other: Range) -> Range {
  Range { first: min(@first, other.first), last: max(@last, other.last) }
}

fn Range.plus(self, other: Range) -> Range {
  Range { first: @first + other.first, last: @last + other.last }
}

pub fn Range.minus(self, other: Range) -> Range {
  Range { first: @first - other.last, last: @last - other.first }
}

// The positions whose x, y and x - y are all in range. There's at least one, and each range is as
// narrow as it can be, so two zones are equal if they have the same positions.
pub type Zone { pub readonly x: Range, pub readonly y: Range, pub readonly xy: Range }

// Returns none if no position is in all three ranges.
pub fn Zone.of(x: Range, y: Range, xy: Range) -> Zone? {
  claim every spot: Spot { has(result, spot) == is_in_ranges(x, y, xy, spot) }

  zone = Zone { x: x.meet(y.plus(xy)), y: y.meet(x.minus(xy)), xy: xy.meet(x.minus(y)) }
  if Direction.all.any(direction => zone.along(direction).first > zone.along(direction).last) {
    return none
  }

  zone
}

pub fn Zone.meet(self, other: Zone) -> Zone? {
  claim every spot: Spot { has(result, spot) == (has(self, spot) and has(other, spot)) }

  Zone.of(@x.meet(other.x), @y.meet(other.y), @xy.meet(other.xy))
}

// The smallest zone that includes both.
pub fn Zone.join(self, other: Zone) -> Zone {
  Zone { x: @x.join(other.x), y: @y.join(other.y), xy: @xy.join(other.xy) }
}

pub fn Zone.overlaps(self, other: Zone) -> Bool { @meet(other) is not none }

pub fn Zone.includes(self, other: Zone) -> Bool { @join(other) == self }

pub fn Zone.is_rectangle(self) -> Bool { @xy == @x.minus(@y) }

// One of the zone's positions.
pub fn Zone.corner(self) -> (Int, Int) { (@x.first, @y.first) }

type Direction = x | y | xy

fn Zone.along(self, direction: Direction) -> Range {
  match direction {
    :x => @x
    :y => @y
    :xy => @xy
  }
}

fn Zone.narrowed(self, direction: Direction, range: Range) -> Zone? {
  match direction {
    :x => Zone.of(range, @y, @xy)
    :y => Zone.of(@x, range, @xy)
    :xy => Zone.of(@x, @y, range)
  }
}

// The part before `at`, and the part from `at` on. Returns none if either would be empty.
fn Zone.split(self, direction: Direction, at: Int) -> (Zone, Zone)? {
  range = @along(direction)
  (
    try @narrowed(direction, Range { first: range.first, last: at - 1 }),
    try @narrowed(direction, Range { first: at, last: range.last }),
  )
}

// Splits this zone along the middle one of the others' sides that cross it. Returns none if there's
// no such side, and then each of the others includes either all of it or none of it.
pub fn Zone.split_by(self, others: [Zone]) -> (Zone, Zone)? {
  partial = others.filter(other => not other.includes(self) and other.overlaps(self))
  (across, down) = (@sides_crossing(partial, :x), @sides_crossing(partial, :y))

  // A slanted side comes last, since rectangles are easier to read.
  if across.size > down.size { return @split(:x, try median(across)) }
  if down.size > 0 { return @split(:y, try median(down)) }
  @split(:xy, try median(@sides_crossing(partial, :xy)))
}

fn Zone.sides_crossing(self, others: [Zone], direction: Direction) -> List<Int> {
  own = @along(direction)
  var sides = List<Int>()
  for other in others {
    range = other.along(direction)
    if range.first > own.first { sides.push(range.first) }
    if range.last < own.last { sides.push(range.last + 1) }
  }

  sides
}

fn median(take numbers: List<Int>) -> Int? {
  numbers.sort()
  numbers.get(numbers.size / 2)
}

// If the two zones are the halves of one, this returns it.
pub fn Zone.merged_with(self, other: Zone) -> Zone? {
  whole = @join(other)
  for direction in Direction.all {
    halves = whole.split(direction, max(@along(direction).first, other.along(direction).first))
    if halves == (self, other) or halves == (other, self) { return whole }
  }

  none
}

pub spec data Spot { x: Int, y: Int }

pub spec fn is_in_ranges(x: Range, y: Range, xy: Range, spot: Spot) -> Bool {
  x.first <= spot.x <= x.last
    and y.first <= spot.y <= y.last
    and xy.first <= spot.x - spot.y <= xy.last
}

pub spec fn has(zone: Zone?, spot: Spot) -> Bool {
  zone is some(it) and is_in_ranges(it.x, it.y, it.xy, spot)
}
