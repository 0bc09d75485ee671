// Finds the planes that can break a cycle. A cycle is a list of boxes, of which each hides the
// next, and the last hides the first.
import ./geometry { Axis, Cuboid, Plane, has_face }

// `position` is where the box to cut is in the cycle.
pub data Candidate { position: Int, plane: Plane }

// Returns the positions that are left after taking every shortcut from the first box to the last.
pub fn shorten(cycle: [Cuboid]) -> List<Int> {
  var kept: List<Int> = [0], at = 0
  while at < cycle.size - 1 {
    near = cycle[at]
    at = cycle.find_last_where(far => near.hides(far)) else panic("each box hides the next")
    kept.push(at)
  }

  kept
}

// Nothing beyond a plane hides anything on the viewer's side of it. So a cycle can only cross a
// plane toward the viewer by a run of boxes that straddle it, and cutting those breaks it. A run of
// one box is best, and a cycle of three always has those. Otherwise this offers the first box of
// each of the shortest runs, whose cut leaves a shorter run.
//
// Each plane is a face of another box, so cutting has to end, however large the numbers are. The
// box at `uncut` is never cut, and its faces aren't used.
pub fn candidates(cycle: [Cuboid], uncut: Int?) -> List<Candidate> {
  claim every candidate in result {
    any position, box in cycle { position != uncut and has_face(box, candidate.plane) }
  }

  var found = List<Candidate>()
  for run_size in 1..cycle.size - 1 {
    for before in 0..cycle.size {
      position = (before + 1) % cycle.size
      after = (position + run_size) % cycle.size
      if uncut is some(spared) and (spared - position).floor_mod(cycle.size) < run_size { continue }

      for axis in Axis.all {
        from = cycle[before].along(axis).high
        to = cycle[after].along(axis).low
        if from > to { continue }
        if before != uncut {
          found.push_unique(Candidate { position, plane: Plane { axis, at: from } })
        }

        if after != uncut {
          found.push_unique(Candidate { position, plane: Plane { axis, at: to } })
        }
      }
    }

    if not found.is_empty() { return found }
  }

  panic(
    "a box and the one that it hides have a plane between them, which the cycle crosses back over"
  )
}
