import ./geometry { Cuboid }
import ./model

type Small = Int where 0 <= it <= 5

// The ends of three ranges, on a grid so small that zones often meet.
data Sketch { x: (Small, Small), y: (Small, Small), xy: (Small, Small) }

fn range(ends: (Small, Small), offset: Int) -> Range {
  Range { first: min(ends.0, ends.1) + offset, last: max(ends.0, ends.1) + offset }
}

fn Sketch.zone(self) -> Zone? { Zone.of(range(@x, -2), range(@y, -3), range(@xy, -2)) }

fn spots(zone: Zone) -> List<(Int, Int)> { model.quarters_in(zone) }

test "a zone has just the positions that are in all three ranges" (sketch: Sketch) {
  ranges = [range(sketch.x, -2), range(sketch.y, -3), range(sketch.xy, -2)]
  for (x, y, _) in model.cells(Cuboid(-8, -8, 0, 17, 17, 1)) {
    notches = [x, y, x - y].map(model.notch_of)
    expect (sketch.zone() is some(zone) and model.is_in_zone(zone, x, y))
      == [0, 1, 2].all(at => ranges[at].first <= notches[at] <= ranges[at].last)
  }
}

test "a zone has its corner, and reaches both ends of each range" (sketch: Sketch) {
  zone = sketch.zone() else return
  (x, y) = zone.corner_in_thirds()
  for (range, corner, values) in [
    (zone.x, x, spots(zone).map(spot => spot.0)),
    (zone.y, y, spots(zone).map(spot => spot.1)),
    (zone.xy, x - y, spots(zone).map(spot => spot.0 - spot.1)),
  ] {
    expect range.first <= corner.floor_div(3) + corner.ceil_div(3) <= range.last
    notches = values.map(model.notch_of)
    expect notches.min() == range.first and notches.max() == range.last
  }
}

test "a split loses nothing, and happens just when a zone is partly inside" (
  sketch: Sketch,
  sketches: List<Sketch>,
) {
  zone = sketch.zone() else return
  others = sketches.filter_map(each => each.zone())
  is_crossed =
    others.any(other => 0 < spots(zone).count(spot => spots(other).has(spot)) < spots(zone).size)
  expect (zone.split_by(others) is not none) == is_crossed
  (first, second) = zone.split_by(others) else return
  expect (spots(first) + spots(second)).sorted() == spots(zone)
  expect first.merged_with(second) == zone and second.merged_with(first) == zone
}

test "a merge adds no position" (first: Sketch, second: Sketch) {
  if first.zone() is some(a) and second.zone() is some(b) and a.merged_with(b) is some(whole) {
    expect (spots(a) + spots(b)).sorted() == spots(whole)
  }
}
