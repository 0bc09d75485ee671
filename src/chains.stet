// Finds the chains between pieces of a drawing, in which each piece hides the next. A search only
// looks near its ends, however large the drawing is.
//
// A piece can't lead to one that comes after it in any drawing order. The real order alone says too
// little, since a long fence may be drawn before half the town. So each piece is also ranked in
// three other orders, which each run along an axis.
part proofs/chains

import graph
import ./character { Character }
import ./geometry { Axis, Cuboid }
import ./hiding { Hiding }
import ./standing { hides_earlier, leads_to, leads_to_any }

// A piece is long if its sides add up to more than this many times the character's.
const long_ratio = 8

// Long pieces get this many neighbors in all, for each piece in the drawing.
const neighbors_per_piece = 16

// A search back from the ends is given up unless it's this many times shorter than going forward.
const search_back_ratio = 8

data Rank { x: Int, y: Int, z: Int }

fn Rank.is_at_most(self, other: Rank) -> Bool { @x <= other.x and @y <= other.y and @z <= other.z }

fn Rank.join(self, other: Rank) -> Rank {
  Rank { x: max(@x, other.x), y: max(@y, other.y), z: max(@z, other.z) }
}

// Pieces go by their turns in the drawing order.
pub type Chains { pub readonly hiding: read Hiding, ranks: List<Rank> }
  claim @ranks.size == @hiding.screen.boxes.size and never_rise(@ranks, @hiding.screen.boxes)

// The ranks rule out the most among pieces that this character can overlap at the same time.
pub fn Chains.new(hiding: Hiding, character: Character) -> Chains {
  claim result.boxes() == hiding.screen.boxes

  boxes = hiding.screen.boxes
  prerequisites = prerequisites_of(hiding, character)
  x = turns_along(boxes, prerequisites, :x)
  y = turns_along(boxes, prerequisites, :y)
  z = turns_along(boxes, prerequisites, :z)

  // Where prerequisites go round in a circle, an order may put a piece before one that it hides.
  var ranks = List<Rank>()
  for near, hidden in hiding.hides {
    invariant ranks.size == near and never_rise(ranks, boxes)

    var rank = Rank { x: x[near], y: y[near], z: z[near] }
    for at, far in hidden {
      invariant every done in hidden[..at] { ranks[done].is_at_most(rank) }

      rank = rank.join(ranks[far])
    }

    ranks.push(rank)
  }

  Chains { hiding, ranks }
}

pub fn Chains.boxes(self) -> [Cuboid] { @hiding.screen.boxes }

// The pieces that are on a chain from one of the starts to one of the ends, in order.
pub fn Chains.between(self, starts: [Int], ends: [Int]) -> List<Int> {
  proved require every start in starts { 0 <= start < @boxes().size }
  claim result.is_empty() == every start in starts { not leads_to_any(@boxes(), start, ends) }

  spec boxes = @boxes()
  reached = @reached_from(starts, ends)
  is_end = Set.of(ends)
  var found = Set<Int>()
  for at, piece in reached {
    invariant every other: Int {
      found.has(other) == (reached[..at].has(other) and leads_to_any(boxes, other, ends))
    }

    // All that this piece hides came earlier, so `found` is already right about those.
    proof one_step(boxes, piece, ends)
    prove every next: Int {
      if hides_earlier(boxes, piece, next) and leads_to_any(boxes, next, ends) {
        reached.has(next) and found.has(next)
      }
    }

    if is_end.has(piece) or @hides_any(piece, found) {
      prove leads_to_any(boxes, piece, ends)
      _ = found.add(piece)
    } else {
      prove every next in 0..piece {
        not (hides_earlier(boxes, piece, next) and leads_to_any(boxes, next, ends))
      }
    }
  }

  // Each of those was reached from a start.
  prove every piece in found.keys() {
    any start in starts { leads_to_any(boxes, start, ends) }
  } by {
    prove reached.has(piece) and leads_to_any(boxes, piece, ends)
    prove every start in starts {
      every end in ends {
        if leads_to(boxes, start, piece) and leads_to(boxes, piece, end) {
          leads_to(boxes, start, end)
        }
      }
    } by {
      is_transitive(boxes, start, piece, end)
    }
  }

  found.keys()
}

// This goes through the shorter of the two lists.
fn Chains.hides_any(self, near: Int, pieces: Set<Int>) -> Bool {
  require 0 <= near < @boxes().size
  claim result == any far in 0..near { pieces.has(far) and hides_earlier(@boxes(), near, far) }

  boxes = @boxes()
  if @hiding.hides[near].size <= pieces.size {
    return @hiding.hides[near].any(far => pieces.has(far))
  }

  pieces.any(far => 0 <= far < near and boxes[near].hides(boxes[far]))
}

// The starts, and some of the pieces that they lead to, in order. None is left out that's on the
// way to one of the ends.
fn Chains.reached_from(self, starts: [Int], ends: [Int]) -> List<Int> {
  claim result.is_sorted()
  claim every start in starts { result.has(start) }
  claim every near in result { has_those_after(result, near, @boxes(), ends) }
  claim every piece in result {
    any start in starts { leads_to(@boxes(), start, piece) }
  }

  spec boxes = @boxes()
  var reached = Set.of(starts), done = 0
  while done < reached.size {
    invariant every start in starts { reached.has(start) }
    invariant 0 <= done <= reached.size
    invariant every at in 0..done {
      has_those_after(reached.keys(), reached.keys()[at], boxes, ends)
    }

    invariant every piece in reached.keys() {
      any start in starts { leads_to(boxes, start, piece) }
    }

    near = reached.key_at(done)
    steps = @steps_toward(near, ends)
    prove every start in starts {
      every far in steps {
        if leads_to(boxes, start, near) { leads_to(boxes, start, far) }
      }
    } by {
      prove leads_to(boxes, far, far) and leads_to(boxes, near, far)
      is_transitive(boxes, start, near, far)
    }

    reached.extend(steps)
    done += 1
  }

  reached.keys().sorted()
}

// The pieces that `near` hides, less some that lead to none of the ends.
fn Chains.steps_toward(self, near: Int, ends: [Int]) -> List<Int> {
  require 0 <= near < @boxes().size
  claim every far in result { hides_earlier(@boxes(), near, far) }
  claim has_those_after(result, near, @boxes(), ends)

  boxes = @boxes()
  within_reach = ends.filter(end => end < near and @may_lead_to(near, end))
  prove every far in 0..near {
    every end in ends {
      if hides_earlier(boxes, near, far) and leads_to(boxes, far, end) {
        leads_to(boxes, near, far) and within_reach.has(end)
      }
    }
  } by {
    prove leads_to(boxes, far, far)
  }

  earliest = within_reach.min() else return []

  // A fence may hide a whole street, of which only the next few houses lead to an end.
  if @search_back(near, within_reach, @hiding.hides[near].size / search_back_ratio) is some(found) {
    return found.filter(far => boxes[near].hides(boxes[far]))
  }

  @hiding.hides[near].filter(far => far >= earliest)
}

// The pieces on the chains from `near` to the ends, apart from itself, and perhaps others. Returns
// none if finding them would take more than `limit` steps.
fn Chains.search_back(self, near: Int, ends: [Int], limit: Int) -> List<Int>? {
  proved require every end in ends { 0 <= end < near < @boxes().size }
  claim if result is some(found) {
    every piece in found { 0 <= piece < near }
  }

  claim if result is some(found) {
    every piece in 0..near {
      every end in ends {
        if leads_to(@boxes(), near, piece) and leads_to(@boxes(), piece, end) { found.has(piece) }
      }
    }
  }

  if ends.size > limit { return none }

  spec boxes = @boxes()
  var found = Set.of(ends), done = 0, cost = 0
  while done < found.size {
    invariant every end in ends { found.has(end) }
    invariant every piece in found.keys() { 0 <= piece < near }
    invariant 0 <= done <= found.size
    invariant every at in 0..done {
      has_those_before(found.keys(), found.keys()[at], boxes, near)
    }

    far = found.key_at(done)
    cost += @hiding.hidden_by[far].size
    if cost > limit { return none }
    found.extend(@steps_back(near, far))
    done += 1
  }

  prove every piece in 0..near {
    every end in ends {
      if leads_to(boxes, near, piece) and leads_to(boxes, piece, end) { found.keys().has(piece) }
    }
  } by {
    whole_chain_is_found(found.keys(), boxes, near, piece, end)
  }

  found.keys()
}

// The pieces before `near` that hide `far`, less some that `near` doesn't lead to.
fn Chains.steps_back(self, near: Int, far: Int) -> List<Int> {
  require 0 <= far < near < @boxes().size
  claim every other in result { 0 <= other < near }
  claim has_those_before(result, far, @boxes(), near)

  @hiding.hidden_by[far].filter(other => other < near and @may_lead_to(near, other))
}

// This is true wherever there's a chain, and for some other pairs too.
fn Chains.may_lead_to(self, near: Int, far: Int) -> Bool {
  claim if 0 <= near < @boxes().size and leads_to(@boxes(), near, far) { result }

  proof ranks_follow_chains(@ranks, @boxes(), near, far)
  0 <= far <= near < @boxes().size and @ranks[far].is_at_most(@ranks[near])
}

// Each box's turn, if they're taken along the axis, but each after its prerequisites.
fn turns_along(boxes: [Cuboid], prerequisites: graph.Graph, axis: Axis) -> List<Int> {
  var starts = List.filled_by(boxes.size, id => id), turns = List.filled(boxes.size, 0)
  starts.sort_by_int(id => boxes[id].along(axis).high)

  // allow(slow-guard): it's one pass over the starts, and costs far less than sorting them.
  for turn, id in prerequisites.postorder(starts) { turns[id] = turn }
  turns
}

// A piece's prerequisites are those that it hides. A long one also has the others just behind it,
// or a wall that hides one end of a fence would bring the fence in ahead of the houses along it.
fn prerequisites_of(hiding: Hiding, character: Character) -> graph.Graph {
  screen = hiding.screen
  boxes = screen.boxes
  least = long_ratio * length(character.at(0, 0, 0))
  long = List.filled_by(boxes.size, id => id).filter(id => length(boxes[id]) > least)

  // For a huge character, everything may be a neighbor, so the longest pieces go first.
  var behind = Map<Int, List<Int>>(), allowance = neighbors_per_piece * boxes.size
  for id in long.sorted_by(id => -length(boxes[id])) {
    neighbors = screen.overlapping(grown(boxes[id], character).outline())
    allowance -= neighbors.size
    if allowance < 0 { break }
    behind[id] = neighbors.filter(other => could_hide(boxes[id], boxes[other]))
  }

  graph.Graph.filled_by(boxes.size, (edges, id) => {
    edges.add_all(behind.get(id) else hiding.hides[id])
  })
}

fn length(box: Cuboid) -> Int { box.x.size() + box.y.size() + box.z.size() }

// The box with room for the character on every side.
fn grown(box: Cuboid, character: Character) -> Cuboid {
  Character { width, depth, height } = character
  Cuboid(
    box.x.low - width,
    box.y.low - depth,
    box.z.low - height,
    box.x.size() + 2 * width,
    box.y.size() + 2 * depth,
    box.z.size() + 2 * height,
  )
}

// Whether `near` would hide `far`, if their outlines overlapped.
fn could_hide(near: Cuboid, far: Cuboid) -> Bool {
  Axis.all.all(axis => far.along(axis).low < near.along(axis).high)
}
