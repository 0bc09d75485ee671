// Sets of positions on one level. The positions where a character overlaps a box on screen make a
// hexagon, so working with hexagons costs the same however fine the grid is.
//
// Positions needn't be whole, but a hexagon's sides are where x, y or x - y is. So all that matters
// about each of those numbers is its notch, which is 2n if it's the whole number n, and 2n + 1 if
// it's anywhere between n and n + 1.

pub fn is_whole(notch: Int) -> Bool { notch.floor_mod(2) == 0 }

// How far the notch of a sum or a difference can be from the sum or the difference of the notches.
fn leeway(a: Int, b: Int) -> Int { Int(not is_whole(a) and not is_whole(b)) }

// The numbers whose notches are from `first` to `last`. It's empty if they're the wrong way round.
pub data Range { first: Int, last: Int }

// The numbers that are above `low` and below `high`.
pub fn Range.between(low: Int, high: Int) -> Range {
  Range { first: 2 * low + 1, last: 2 * high - 1 }
}

// The whole numbers at the range's ends, which it may or may not include.
pub fn Range.low(self) -> Int { @first.floor_div(2) }
pub fn Range.high(self) -> Int { @last.ceil_div(2) }

fn Range.is_empty(self) -> Bool { @first > @last }

fn Range.meet(self, other: Range) -> Range {
  Range { first: max(@first, other.first), last: min(@last, other.last) }
}

fn Range.overlaps(self, other: Range) -> Bool { @first <= other.last and other.first <= @last }

fn Range.fits_in(self, other: Range) -> Bool { other.first <= @first <= @last <= other.last }

fn Range.join(self, other: Range) -> Range {
  Range { first: min(@first, other.first), last: max(@last, other.last) }
}

fn Range.plus(self, other: Range) -> Range {
  Range {
    first: @first + other.first - leeway(@first, other.first),
    last: @last + other.last + leeway(@last, other.last),
  }
}

pub fn Range.minus(self, other: Range) -> Range {
  Range {
    first: @first - other.last - leeway(@first, other.last),
    last: @last - other.first + leeway(@last, other.first),
  }
}

// The positions whose x, y and x - y are all in range. There's at least one, and each range is as
// narrow as it can be, so two zones are equal if they have the same positions.
pub type Zone { pub readonly x: Range, pub readonly y: Range, pub readonly xy: Range }
  where x.fits_in(y.plus(xy)) and y.fits_in(x.minus(xy)) and xy.fits_in(x.minus(y))

// Returns none if no position is in all three ranges.
pub fn Zone.of(x: Range, y: Range, xy: Range) -> Zone? {
  claim every spot: Spot { has(result, spot) == is_in_ranges(x, y, xy, spot) }

  (across, down, slant) = (x.meet(y.plus(xy)), y.meet(x.minus(xy)), xy.meet(x.minus(y)))
  if across.is_empty() or down.is_empty() or slant.is_empty() { return none }
  Zone { x: across, y: down, xy: slant }
}

pub fn Zone.meet(self, other: Zone) -> Zone? {
  claim every spot: Spot { has(result, spot) == (has(self, spot) and has(other, spot)) }

  Zone.of(@x.meet(other.x), @y.meet(other.y), @xy.meet(other.xy))
}

// The smallest zone that includes both.
pub fn Zone.join(self, other: Zone) -> Zone {
  claim is_within(self, result) and is_within(other, result)
  claim every outer: Zone {
    if is_within(self, outer) and is_within(other, outer) { is_within(result, outer) }
  }

  Zone { x: @x.join(other.x), y: @y.join(other.y), xy: @xy.join(other.xy) }
}

pub fn Zone.overlaps(self, other: Zone) -> Bool {
  claim result == not is_apart(self, other)

  prove if @x.overlaps(other.x) and @y.overlaps(other.y) and @xy.overlaps(other.xy) {
    not is_apart(self, other)
  } by {
    ranges_decide_overlap(self, other)
  }

  // Both have their ranges as narrow as they can be, so there's no need to work out where they
  // meet.
  @x.overlaps(other.x) and @y.overlaps(other.y) and @xy.overlaps(other.xy)
}

pub fn Zone.includes(self, other: Zone) -> Bool {
  claim result == is_within(other, self)

  other.x.fits_in(@x) and other.y.fits_in(@y) and other.xy.fits_in(@xy)
}

pub fn Zone.is_rectangle(self) -> Bool {
  claim result == every spot: Spot {
    has(self, spot) == (@x.first <= spot.x <= @x.last and @y.first <= spot.y <= @y.last)
  }

  // The two corners of the rectangle that a slanted side would cut off.
  prove (@xy == @x.minus(@y))
    == (has(self, spot_near(@x.first, @y.last, @x.first - @y.last - 1))
      and has(self, spot_near(@x.last, @y.first, @x.last - @y.first + 1)))
  @xy == @x.minus(@y)
}

// One of the zone's positions, in thirds of a unit. Halves wouldn't do, since a zone may be just
// the inside of a triangle that's half of a cell.
pub fn Zone.corner_in_thirds(self) -> (Int, Int) {
  claim has(self, spot_in_thirds(result.0, result.1))

  diagonal = @x.first - @y.first
  x_part = if is_whole(@x.first) { 0 } else if @xy.first > diagonal { 2 } else { 1 }
  y_part = if is_whole(@y.first) { 0 } else if @xy.last < diagonal { 2 } else { 1 }
  (3 * @x.low() + x_part, 3 * @y.low() + y_part)
}

type Direction = x | y | xy

fn Zone.along(self, direction: Direction) -> Range {
  match direction {
    :x => @x
    :y => @y
    :xy => @xy
  }
}

fn Zone.narrowed(self, direction: Direction, range: Range) -> Zone? {
  match direction {
    :x => Zone.of(range, @y, @xy)
    :y => Zone.of(@x, range, @xy)
    :xy => Zone.of(@x, @y, range)
  }
}

// The part before `at`, and the part from `at` on. Returns none if either would be empty.
fn Zone.split(self, direction: Direction, at: Int) -> (Zone, Zone)? {
  claim (result is not none) == (@along(direction).first < at <= @along(direction).last)
  claim if result is some((first, second)) { are_halves(first, second, self) }

  range = @along(direction)
  (
    try @narrowed(direction, Range { first: range.first, last: at - 1 }),
    try @narrowed(direction, Range { first: at, last: range.last }),
  )
}

// Splits this zone along the middle one of the others' sides that cross it. Returns none if there's
// no such side, and then each of the others includes either all of it or none of it.
pub fn Zone.split_by(self, others: [Zone]) -> (Zone, Zone)? {
  claim (result is none) == every other in others { is_all_or_nothing(self, other) }
  claim if result is some((first, second)) { are_halves(first, second, self) }

  partial = others.filter(other => not other.includes(self) and other.overlaps(self))
  prove every other in partial { not is_within(self, other) and not is_apart(self, other) }
  (across, down) = (@sides_crossing(partial, :x), @sides_crossing(partial, :y))

  // A slanted side comes last, since rectangles are easier to read.
  if across.size > down.size { return @split(:x, try median(across)) }
  if down.size > 0 { return @split(:y, try median(down)) }
  @split(:xy, try median(@sides_crossing(partial, :xy)))
}

fn Zone.sides_crossing(self, others: [Zone], direction: Direction) -> List<Int> {
  claim if every other in others { not is_apart(self, other) } {
    every side in result { @along(direction).first < side <= @along(direction).last }
  }

  claim result.is_empty() == every other in others {
    other.along(direction).first <= @along(direction).first
      and @along(direction).last <= other.along(direction).last
  }

  own = @along(direction)
  var sides = List<Int>()
  for other in others {
    range = other.along(direction)
    if range.first > own.first { sides.push(range.first) }
    if range.last < own.last { sides.push(range.last + 1) }
  }

  sides
}

fn median(take numbers: List<Int>) -> Int? {
  claim (result is none) == (old numbers).is_empty()
  claim if result is some(middle) { (old numbers).has(middle) }

  numbers.sort()
  numbers.get(numbers.size / 2)
}

// If the two zones are the halves of one, this returns it.
pub fn Zone.merged_with(self, other: Zone) -> Zone? {
  claim if result is some(merged) { are_halves(self, other, merged) }

  whole = @join(other)
  for direction in Direction.all {
    halves = whole.split(direction, max(@along(direction).first, other.along(direction).first))
    if halves == (self, other) or halves == (other, self) { return whole }
  }

  none
}

// The notches of a position's x, y and x - y.
pub spec data Spot { x: Int, y: Int, xy: Int }
  where if x % 2 == 0 or y % 2 == 0 { xy == x - y } else { x - y - 1 <= xy <= x - y + 1 }

spec fn spot_in_thirds(x: Int, y: Int) -> Spot {
  Spot { x: notch_of_thirds(x), y: notch_of_thirds(y), xy: notch_of_thirds(x - y) }
}

spec fn notch_of_thirds(thirds: Int) -> Int { thirds.floor_div(3) + thirds.ceil_div(3) }

pub spec fn is_in_ranges(x: Range, y: Range, xy: Range, spot: Spot) -> Bool {
  x.first <= spot.x <= x.last and y.first <= spot.y <= y.last and xy.first <= spot.xy <= xy.last
}

pub spec fn has(zone: Zone?, spot: Spot) -> Bool {
  zone is some(it) and is_in_ranges(it.x, it.y, it.xy, spot)
}

pub spec fn is_within(inner: Zone, outer: Zone) -> Bool {
  every spot: Spot {
    if has(inner, spot) { has(outer, spot) }
  }
}

// The other zone has either all of this one's positions or none of them.
pub spec fn is_all_or_nothing(zone: Zone, other: Zone) -> Bool {
  is_within(zone, other) or is_apart(zone, other)
}

pub spec fn is_apart(zone: Zone, other: Zone) -> Bool {
  every spot: Spot { not (has(zone, spot) and has(other, spot)) }
}

// Each position of the whole is in exactly one of the halves, and they have no others.
pub spec fn are_halves(first: Zone, second: Zone, whole: Zone) -> Bool {
  every spot: Spot {
    Int(has(first, spot)) + Int(has(second, spot)) == Int(has(whole, spot))
  }
}

// The spot with these two notches, whose x - y is as near to `xy` as it can be.
spec fn spot_near(x: Int, y: Int, xy: Int) -> Spot {
  if x % 2 == 0 or y % 2 == 0 { return Spot { x, y, xy: x - y } }
  Spot { x, y, xy: max(x - y - 1, min(xy, x - y + 1)) }
}

// The spot with these notches for y and x - y, whose x is as near to `x` as it can be.
spec fn spot_along(x: Int, y: Int, xy: Int) -> Spot {
  if y % 2 == 0 or xy % 2 == 0 { return Spot { x: y + xy, y, xy } }
  Spot { x: max(y + xy - 1, min(x, y + xy + 1)), y, xy }
}

// A zone has a spot at these four corners, so it reaches both ends of each range.
proof fn reaches_its_ends(zone: Zone) {
  claim has(zone, spot_near(zone.x.first, zone.y.first, zone.xy.first))
  claim has(zone, spot_near(zone.x.last, zone.y.last, zone.xy.first))
  claim has(zone, spot_along(zone.x.first, zone.y.first, zone.xy.last))
  claim has(zone, spot_along(zone.x.first, zone.y.last, zone.xy.first))
}

proof fn ranges_decide_overlap(a: Zone, b: Zone) {
  require a.x.overlaps(b.x), a.y.overlaps(b.y), a.xy.overlaps(b.xy)
  claim not is_apart(a, b)

  // This is the far corner of what they have in common.
  (low, high) = (max(a.xy.first, b.xy.first), min(a.xy.last, b.xy.last))
  (x, y) = (max(a.x.first, b.x.first), max(a.y.first, b.y.first))
  spot = spot_near(max(x, y + low - leeway(y, low)), max(y, x - high - leeway(x, high)), low)
  prove has(a, spot) and has(b, spot)
}

proof fn ranges_decide(inner: Zone, outer: Zone) {
  about is_within(inner, outer)
  claim is_within(inner, outer)
    == (outer.x.first <= inner.x.first
      and inner.x.last <= outer.x.last
      and outer.y.first <= inner.y.first
      and inner.y.last <= outer.y.last
      and outer.xy.first <= inner.xy.first
      and inner.xy.last <= outer.xy.last)

  reaches_its_ends(inner)
}
