// Finds the planes that can break a cycle. A cycle is a list of boxes, of which each hides the
// next, and the last hides the first.
import ./cut_rules { Role }
import ./faces { Faces, is_among }
import ./geometry { Axis, Cuboid, Plane, has_face }

// `position` is where the box to cut is in the cycle.
pub data Candidate { position: Int, plane: Plane }

// `size` boxes in a row, which take a cycle toward the viewer across a plane on `axis`. `before` is
// the position of the box before them.
data Run { before: Int, size: Int, axis: Axis }

// `roles` has the role of each box. Each plane is a face of another box or one of `faces`, so
// cutting has to end, however large the numbers are.
//
// A marked box is offered only if the cycle would outlast all cuts of the plain ones, and of those
// that are marked further down the scene. So the first mark that's ever broken can't be kept along
// with those above it, and they can all be kept without it.
pub fn candidates(cycle: [Cuboid], roles: [Role], faces: Faces) -> List<Candidate> {
  require roles.size == cycle.size
  claim every candidate in result {
    is_among(candidate.plane, faces) or any position, box in cycle {
      roles[position] is not :figure and has_face(box, candidate.plane)
    }
  }

  found = crossings(cycle, roles)
  if not found.is_empty() { return found }

  all = trims(cycle, roles, faces)
  plain = all.filter(it => roles[it.position] is :plain)
  if not plain.is_empty() { return plain }

  latest = all.map(it => marked_object(roles[it.position])).max()
  all.filter(it => marked_object(roles[it.position]) == latest)
}

fn marked_object(role: Role) -> Int {
  :marked(object) = role else panic("the plain boxes and the figure have been ruled out")
  object
}

// Nothing beyond a plane hides anything on the viewer's side of it. So a cycle can only cross a
// plane toward the viewer by a run of boxes that straddle it, and cutting those breaks it. A run of
// one box is best, and a cycle of three always has those. Otherwise this offers the first box of
// each of the shortest runs, whose cut leaves a shorter run.
//
// Only runs of plain boxes count. There's one unless two boxes or more aren't plain, since a box
// and the one that it hides have a plane between them, which the rest of the cycle crosses back
// over.
fn crossings(cycle: [Cuboid], roles: [Role]) -> List<Candidate> {
  require roles.size == cycle.size
  claim every candidate in result {
    any position, box in cycle {
      roles[position] is not :figure and has_face(box, candidate.plane)
    }
  }

  var runs = Axis.all.flat_map(axis => plain_runs(cycle, roles, axis))
  shortest = runs.map(run => run.size).min()
  runs.retain(run => run.size == shortest)
  runs.sort_by_int(run => run.before)

  var found = Set<Candidate>()
  for Run { before, size, axis } in runs {
    position = (before + 1) % cycle.size
    after = (position + size) % cycle.size
    if roles[before] is not :figure {
      _ = found.add(Candidate {
        position,
        plane: Plane { axis, at: cycle[before].along(axis).high },
      })
    }

    if roles[after] is not :figure {
      _ = found.add(Candidate { position, plane: Plane { axis, at: cycle[after].along(axis).low } })
    }
  }

  found.keys()
}

// The shortest run of plain boxes that leads up to each box, if it has one. This goes round twice,
// since a run may go past the end of the list.
fn plain_runs(cycle: [Cuboid], roles: [Role], axis: Axis) -> List<Run> {
  // The boxes that a run could start after, each as its step and its high end. Both rise, since a
  // later box that's no higher would give a shorter run.
  var starts = List<(Int, Int)>(), runs = List<Run>()
  for step in 0..2 * cycle.size {
    position = step % cycle.size
    span = cycle[position].along(axis)
    beyond = starts.partition_point(((_, high)) => high <= span.low)
    if step >= cycle.size and starts[..beyond].last() is some((start, _)) {
      runs.push(Run { before: start % cycle.size, size: step - start - 1, axis })
    }

    if roles[position] is not :plain { starts.clear() }
    while starts.last() is some((_, high)) and high >= span.high { _ = starts.pop() }
    starts.push((step, span.high))
  }

  runs
}

// The cuts that take off a part of a box which the one before it doesn't hide, leaving less of the
// box in the cycle. If a box has none, then however it's cut, the one before it hides the piece at
// its nearest corner. That piece leads to all the others, so no cuts of the box would help.
fn trims(cycle: [Cuboid], roles: [Role], faces: Faces) -> List<Candidate> {
  claim every candidate in result { is_among(candidate.plane, faces) }

  var found = List<Candidate>()
  for position, box in cycle {
    if roles[position] is :figure { continue }

    before = cycle[(position - 1).floor_mod(cycle.size)]
    for axis in Axis.all {
      plane = faces.first_from(before.edge_of_shadow(box, axis)) else continue
      if box.straddles(plane) { found.push(Candidate { position, plane }) }
    }
  }

  found
}
