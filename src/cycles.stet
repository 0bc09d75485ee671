// Finds the planes that can break a cycle. A cycle is a list of boxes, of which each hides the
// next, and the last hides the first.
import ./faces { Faces, is_among }
import ./geometry { Axis, Cuboid, Plane, has_face }
import ./marks { Role }

// `position` is where the box to cut is in the cycle.
pub data Candidate { position: Int, plane: Plane }

// Returns the positions that are left after taking every shortcut from the first box to the last.
pub fn shorten(cycle: [Cuboid]) -> List<Int> {
  var kept: List<Int> = [0], at = 0
  while at < cycle.size - 1 {
    near = cycle[at]
    at = cycle.find_last_where(far => near.hides(far)) else panic("each box hides the next")
    kept.push(at)
  }

  kept
}

// `roles` has the role of each box. Each plane is a face of another box or one of `faces`, so
// cutting has to end, however large the numbers are.
//
// A marked box is offered only if the cycle would outlast all cuts of the plain ones, and of those
// that are marked further down the scene. So the first mark that's ever broken can't be kept along
// with those above it, and they can all be kept without it.
pub fn candidates(cycle: [Cuboid], roles: [Role], faces: Faces) -> List<Candidate> {
  require roles.size == cycle.size
  claim every candidate in result {
    is_among(candidate.plane, faces) or any position, box in cycle {
      roles[position] is not :figure and has_face(box, candidate.plane)
    }
  }

  found = crossings(cycle, roles)
  if not found.is_empty() { return found }

  all = trims(cycle, roles, faces)
  plain = all.filter(it => roles[it.position] is :plain)
  if not plain.is_empty() { return plain }

  latest = all.map(it => marked_object(roles[it.position])).max()
  all.filter(it => marked_object(roles[it.position]) == latest)
}

fn marked_object(role: Role) -> Int {
  :marked(object) = role else panic("the plain boxes and the figure have been ruled out")
  object
}

// Nothing beyond a plane hides anything on the viewer's side of it. So a cycle can only cross a
// plane toward the viewer by a run of boxes that straddle it, and cutting those breaks it. A run of
// one box is best, and a cycle of three always has those. Otherwise this offers the first box of
// each of the shortest runs, whose cut leaves a shorter run.
//
// Only runs of plain boxes count. There's one unless two boxes or more aren't plain, since a box
// and the one that it hides have a plane between them, which the rest of the cycle crosses back
// over.
fn crossings(cycle: [Cuboid], roles: [Role]) -> List<Candidate> {
  require roles.size == cycle.size
  claim every candidate in result {
    any position, box in cycle {
      roles[position] is not :figure and has_face(box, candidate.plane)
    }
  }

  var found = List<Candidate>(), starts = List.filled_by(cycle.size, before => before)
  for run_size in 1..cycle.size - 1 {
    starts.retain(before => roles[(before + run_size) % cycle.size] is :plain)
    for before in starts {
      position = (before + 1) % cycle.size
      after = (position + run_size) % cycle.size
      for axis in Axis.all {
        from = cycle[before].along(axis).high
        to = cycle[after].along(axis).low
        if from > to { continue }
        if roles[before] is not :figure {
          found.push_unique(Candidate { position, plane: Plane { axis, at: from } })
        }

        if roles[after] is not :figure {
          found.push_unique(Candidate { position, plane: Plane { axis, at: to } })
        }
      }
    }

    if not found.is_empty() { break }
  }

  found
}

// The cuts that take off a part of a box which the one before it doesn't hide, leaving less of the
// box in the cycle. If a box has none, then however it's cut, the one before it hides the piece at
// its nearest corner. That piece leads to all the others, so no cuts of the box would help.
fn trims(cycle: [Cuboid], roles: [Role], faces: Faces) -> List<Candidate> {
  claim every candidate in result { is_among(candidate.plane, faces) }

  var found = List<Candidate>()
  for position, box in cycle {
    if roles[position] is :figure { continue }

    before = cycle[(position - 1).floor_mod(cycle.size)]
    for axis in Axis.all {
      plane = faces.first_from(before.edge_of_shadow(box, axis)) else continue
      if box.straddles(plane) { found.push(Candidate { position, plane }) }
    }
  }

  found
}
