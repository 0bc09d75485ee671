// A chain is some pieces of a drawing, of which each hides the next. This rules out most chains
// without searching for them.
//
// A piece can't lead to one that comes after it in any drawing order. The real order alone says too
// little, since a long fence may be drawn before half the town. So each piece is also ranked in
// three other orders, which each sweep along an axis.
import graph
import ./character { Character }
import ./geometry { Axis, Cuboid }
import ./screen { Screen }
import ./standing { hides_earlier, leads_to }

// A piece is long if its sides add up to more than this many times the character's.
const long_ratio = 8

// Long pieces get this many neighbors in all, for each piece in the drawing.
const neighbors_per_piece = 16

data Rank { x: Int, y: Int, z: Int }

fn Rank.is_at_most(self, other: Rank) -> Bool { @x <= other.x and @y <= other.y and @z <= other.z }

fn Rank.join(self, other: Rank) -> Rank {
  Rank { x: max(@x, other.x), y: max(@y, other.y), z: max(@z, other.z) }
}

// Pieces go by their turns in the drawing order.
pub type Chains { pub readonly boxes: [Cuboid], pub readonly hides: [List<Int>], ranks: List<Rank> }
  claim are_the_hidden(@hides, @boxes)
  claim @ranks.size == @boxes.size and never_rise(@ranks, @boxes)

// The ranks rule out the most among pieces that this character can overlap at the same time.
pub fn Chains.new(screen: Screen, hides: [List<Int>], character: Character) -> Chains {
  proved require are_the_hidden(hides, screen.boxes)
  claim result.boxes == screen.boxes

  boxes = screen.boxes
  waits = waits_for(screen, hides, character)
  (x, y, z) = (sweep(boxes, waits, :x), sweep(boxes, waits, :y), sweep(boxes, waits, :z))

  // Where the waits go round in a circle, a sweep may put a piece before one that it hides.
  var ranks = List<Rank>()
  for near, hidden in hides {
    invariant ranks.size == near and never_rise(ranks, boxes)

    var rank = Rank { x: x[near], y: y[near], z: z[near] }
    for at, far in hidden {
      invariant every done in hidden[..at] { ranks[done].is_at_most(rank) }

      rank = rank.join(ranks[far])
    }

    ranks.push(rank)
  }

  Chains { boxes, hides, ranks }
}

// This is true wherever there's a chain, and for some other pairs too.
pub fn Chains.may_lead_to(self, near: Int, far: Int) -> Bool {
  claim if 0 <= near < @boxes.size and leads_to(@boxes, near, far) { result }

  proof ranks_follow_chains(@ranks, @boxes, near, far)
  0 <= far <= near < @boxes.size and @ranks[far].is_at_most(@ranks[near])
}

// The earlier boxes that each box hides, which in a drawing order are all that it hides.
pub fn hidden_by_each(screen: Screen) -> List<List<Int>> {
  claim are_the_hidden(result, screen.boxes)

  List.filled_by(screen.boxes.size, near => {
    var hidden = screen.hidden_behind(near)
    hidden.retain(far => far < near)
    hidden
  })
}

// Each box's turn, if they're taken along the axis, but each after those that it waits for.
fn sweep(boxes: [Cuboid], waits: graph.Graph, axis: Axis) -> List<Int> {
  var starts = List.filled_by(boxes.size, id => id), turns = List.filled(boxes.size, 0)
  starts.sort_by_int(id => boxes[id].along(axis).high)

  // allow(slow-guard): it's one pass over the starts, and costs far less than sorting them.
  for turn, id in waits.postorder(starts) { turns[id] = turn }
  turns
}

// A piece waits for those that it hides. A long one also waits for the others just behind it, or a
// wall that hides one end of a fence would bring the fence in ahead of the houses along it.
fn waits_for(screen: Screen, hides: [List<Int>], character: Character) -> graph.Graph {
  boxes = screen.boxes
  least = long_ratio * length(character.at(0, 0, 0))
  long = List.filled_by(boxes.size, id => id).filter(id => length(boxes[id]) > least)

  // For a huge character, everything may be a neighbor, so the longest pieces go first.
  var behind = Map<Int, List<Int>>(), allowance = neighbors_per_piece * boxes.size
  for id in long.sorted_by(id => -length(boxes[id])) {
    neighbors = screen.overlapping(grown(boxes[id], character).outline())
    allowance -= neighbors.size
    if allowance < 0 { break }
    behind[id] = neighbors.filter(other => could_hide(boxes[id], boxes[other]))
  }

  graph.Graph.filled_by(boxes.size, (waits, id) => {
    if behind.get(id) is some(others) { waits.add_all(others) } else { waits.add_all(hides[id]) }
  })
}

fn length(box: Cuboid) -> Int { box.x.size() + box.y.size() + box.z.size() }

// The box with room for the character on every side.
fn grown(box: Cuboid, character: Character) -> Cuboid {
  Character { width, depth, height } = character
  Cuboid(
    box.x.low - width,
    box.y.low - depth,
    box.z.low - height,
    box.x.size() + 2 * width,
    box.y.size() + 2 * depth,
    box.z.size() + 2 * height,
  )
}

// Whether `near` would hide `far`, if their outlines overlapped.
fn could_hide(near: Cuboid, far: Cuboid) -> Bool {
  Axis.all.all(axis => far.along(axis).low < near.along(axis).high)
}

// `hides` lists the earlier boxes that each box hides.
pub spec fn are_the_hidden(hides: [List<Int>], boxes: [Cuboid]) -> Bool {
  hides.size == boxes.size and every near, hidden in hides {
    every far: Int { hidden.has(far) == hides_earlier(boxes, near, far) }
  }
}

spec fn never_rise(ranks: [Rank], boxes: [Cuboid]) -> Bool {
  every near, rank in ranks {
    every far in 0..near {
      if hides_earlier(boxes, near, far) { ranks[far].is_at_most(rank) }
    }
  }
}

proof fn ranks_follow_chains(ranks: [Rank], boxes: [Cuboid], near: Int, far: Int) {
  require never_rise(ranks, boxes)
  decreases near
  claim if 0 <= near < ranks.size and leads_to(boxes, near, far) {
    0 <= far and ranks[far].is_at_most(ranks[near])
  }

  prove every next in 0..min(near, ranks.size) {
    if leads_to(boxes, next, far) { 0 <= far and ranks[far].is_at_most(ranks[next]) }
  } by {
    ranks_follow_chains(ranks, boxes, next, far)
  }
}
