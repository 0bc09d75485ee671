type Small = Int where 0 <= it <= 5

// The ends of three ranges, on a grid so small that zones often meet.
data Sketch { x: (Small, Small), y: (Small, Small), xy: (Small, Small) }

fn range(ends: (Small, Small), offset: Int) -> Range {
  Range { first: min(ends.0, ends.1) + offset, last: max(ends.0, ends.1) + offset }
}

fn Sketch.zone(self) -> Zone? { Zone.of(range(@x, 0), range(@y, 0), range(@xy, -2)) }

fn spots(zone: Zone) -> List<(Int, Int)> {
  var found = List<(Int, Int)>()
  for x in zone.x.first..=zone.x.last {
    for y in zone.y.first..=zone.y.last {
      if zone.xy.first <= x - y <= zone.xy.last { found.push((x, y)) }
    }
  }

  found
}

test "a zone has its corner, and reaches both ends of each range" (sketch: Sketch) {
  zone = sketch.zone() else return
  expect spots(zone).has(zone.corner())
  for (range, values) in [
    (zone.x, spots(zone).map(spot => spot.0)),
    (zone.y, spots(zone).map(spot => spot.1)),
    (zone.xy, spots(zone).map(spot => spot.0 - spot.1)),
  ] {
    expect values.min() == range.first and values.max() == range.last
  }
}

test "a split loses nothing, and happens just when a zone is partly inside" (
  sketch: Sketch,
  sketches: List<Sketch>,
) {
  zone = sketch.zone() else return
  others = sketches.filter_map(each => each.zone())
  is_crossed =
    others.any(other => 0 < spots(zone).count(spot => spots(other).has(spot)) < spots(zone).size)
  expect (zone.split_by(others) is not none) == is_crossed
  (first, second) = zone.split_by(others) else return
  expect (spots(first) + spots(second)).sorted() == spots(zone)
  expect first.merged_with(second) == zone and second.merged_with(first) == zone
}

test "a merge adds no position" (first: Sketch, second: Sketch) {
  if first.zone() is some(a) and second.zone() is some(b) and a.merged_with(b) is some(whole) {
    expect (spots(a) + spots(b)).sorted() == spots(whole)
  }
}
