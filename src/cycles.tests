import random
import ./cut_rules { CutRules }
import ./model { pinwheel }
import ./order

fn cut_at(position: Int, axis: Axis, at: Int) -> Candidate {
  Candidate { position, plane: Plane { axis, at } }
}

// With no marks, and perhaps a figure.
fn offered(cycle: [Cuboid], figure: Int?) -> List<Candidate> {
  roles = List.filled_by(cycle.size, at => if at == figure { Role.figure } else { Role.plain })
  candidates(cycle, roles, Faces([]))
}

test "any bar of a pinwheel can be cut across its length" {
  expect offered(pinwheel, none) == [cut_at(1, :z, 1), cut_at(2, :y, 1), cut_at(0, :x, 1)]
}

test "a figure is neither cut nor cut along" {
  spread = [Cuboid(0, 4, 0, 9, 2, 2), Cuboid(4, 0, 0, 2, 2, 9), Cuboid(0, 0, 4, 2, 9, 2)]
  expect offered(spread, none).size == 6
  expect offered(spread, 0) == [cut_at(1, :z, 4), cut_at(2, :y, 2)]
}

test "a marked box is cut along, but isn't cut" {
  expect candidates(pinwheel, [:marked(0), :plain, :marked(2)], Faces(pinwheel))
    == [cut_at(1, :z, 1)]
}

test "if all the boxes are marked, the one that's furthest down the scene is cut" {
  expect candidates(pinwheel, [:marked(4), :marked(9), :marked(7)], Faces(pinwheel))
    == [cut_at(1, :z, 1)]
  expect candidates(pinwheel, [:marked(4), :figure, :marked(2)], Faces(pinwheel))
    == [cut_at(0, :x, 1)]
}

test "where no single box crosses back over a plane, a longer run is cut" {
  ring = [
    Cuboid(3, 10, 8, 1, 16, 2),
    Cuboid(0, 8, 6, 1, 21, 1),
    Cuboid(-5, 18, 4, 12, 1, 1),
    Cuboid(0, 16, 2, 20, 1, 1),
    Cuboid(5, 13, -2, 1, 2, 12),
    Cuboid(4, 12, 2, 1, 1, 7),
  ]

  for at, box in ring { expect box.hides(ring[(at + 1) % 6]) }
  expect offered(ring, none) == [
    cut_at(2, :x, 1),
    cut_at(2, :x, 5),
    cut_at(4, :z, 3),
    cut_at(4, :z, 8),
    cut_at(0, :y, 13),
    cut_at(0, :y, 18),
  ]
}

// Tries every run of plain boxes, from the shortest up.
fn plain_crossings(cycle: [Cuboid], roles: [Role]) -> List<Candidate> {
  var found = List<Candidate>()
  for size in 1..cycle.size - 1 {
    for before in 0..cycle.size {
      run = List.filled_by(size, step => (before + 1 + step) % cycle.size)
      if run.any(position => roles[position] is not :plain) { continue }

      after = (before + size + 1) % cycle.size
      for axis in Axis.all {
        (from, to) = (cycle[before].along(axis).high, cycle[after].along(axis).low)
        if from > to { continue }
        if roles[before] is not :figure { found.push_unique(cut_at(run[0], axis, from)) }
        if roles[after] is not :figure { found.push_unique(cut_at(run[0], axis, to)) }
      }
    }

    if not found.is_empty() { break }
  }

  found
}

test "the crossings are those that trying every run finds, in the same order" (seed: u64) {
  set_time_limit(120s)
  var rng = random.new(seed)
  boxes = model.jumble(seed, 10, 200)
  for cut in order.arrange(boxes, CutRules(boxes, model.some_of(boxes.size, 50, seed))).parts.cuts {
    cycle = cut.cycle.map(object => boxes[object])
    var roles =
      cut.cycle.map(object => if rng.below(6) == 0 { Role.marked(object) } else { Role.plain })
    if rng.below(2) == 0 { roles[rng.below(cycle.size)] = :figure }
    expect crossings(cycle, roles) == plain_crossings(cycle, roles)
  }
}
