// Puts boxes in drawing order, and cuts them where a cycle is in the way.
import graph
import ./collision { Collision }
import ./cut_rules { CutRules }
import ./cycles
import ./dissection { CharacterCut, Dissection, fill_exactly, only_cycles_are_split }
import ./faces { is_a_face, is_among }
import ./geometry { Cuboid, Plane, is_back_to_front }
import ./screen { Screen }

pub type Drawing {
  // The pieces are in drawing order.
  pub readonly parts: Dissection,
  // The boxes of those pieces, in the same order.
  pub readonly screen: Screen,
  // All the objects that take part in cycles, grouped so that cycles which meet are together.
  pub readonly knots: List<List<Int>>,
  // Cuts for a character have to follow these too.
  pub readonly rules: CutRules,
}
  claim @screen.boxes == @parts.pieces.map(piece => piece.box)
  claim is_back_to_front(@screen.boxes)

// The pieces are back to front, as in any Drawing. Plain objects are cut in place of the others,
// wherever that's enough.
pub fn arrange(objects: [Cuboid], rules: CutRules = CutRules {}) -> Drawing {
  claim succeeds == collision.are_apart(objects)
  claim if fails Collision(pair) { collision.is_first(pair, objects) }
  claim if succeeds { result.parts.objects == objects }
  claim if succeeds { fill_exactly(result.parts.pieces, objects) }
  claim if succeeds {
    only_cycles_are_split(result.parts.pieces, objects, result.parts.cuts, [])
  }

  claim if succeeds {
    every cut in result.parts.cuts {
      is_a_face(cut.plane, objects) or is_among(cut.plane, rules.faces)
    }
  }

  hides = who_hides_whom(objects)
  knot_of = graph.Graph.of_lists(hides).cycles()
  var parts = Dissection(objects, rules.faces), sorter = Sorter(objects, hides, knot_of)
  while sorter.draw_until_stuck(parts) is some(cycle) {
    sorter.break_cycle(edit parts, cycle, rules)
  }

  Drawing(parts, sorter.turns(), group_knots(knot_of), rules)
}

// Makes the cuts, and sorts the pieces again. With no cuts, the order stays as it is.
pub fn Drawing.with_cuts(take self, cuts: [CharacterCut]) -> Drawing {
  claim result.parts.objects == (old self).parts.objects
    and result.parts.cuts == (old self).parts.cuts

  if cuts.is_empty() { return self }

  Drawing { parts: uncut, knots, rules, .. } = take self
  var parts = uncut
  parts.cut_for_characters(cuts)
  boxes = parts.pieces.map(piece => piece.box)
  hides = who_hides_whom(boxes) catch Collision(_) { panic("pieces don't share space") }
  var sorter = Sorter(boxes, hides, List.filled(boxes.size, none))
  if sorter.draw_until_stuck(parts) is not none { panic("a cut can't make a cycle") }
  Drawing(parts, sorter.turns(), knots, rules)
}

fn Drawing.new(
  take parts: Dissection,
  turns: [Int],
  take knots: List<List<Int>>,
  take rules: CutRules,
) -> Drawing {
  parts.arrange(turns)
  screen = Screen(parts.pieces.map(piece => piece.box))
  if not screen.is_back_to_front() { panic("a piece was drawn before one that it hides") }
  Drawing { parts, screen, knots, rules }
}

// This stops as soon as it meets a collision, since a pile of boxes in one place would all hide
// each other.
fn who_hides_whom(objects: [Cuboid]) -> List<List<Int>> {
  screen = Screen(copy objects)
  var hides = List<List<Int>>()
  for id, box in objects {
    hidden = screen.hidden_behind(id)
    if hidden.any(other => box.shares_space_with(objects[other])) {
      // The one to report may be another, whose second object comes earlier.
      fail collision.find_first(objects) else panic("two objects share space")
    }

    hides.push(hidden)
  }

  hides
}

fn group_knots(knot_of: [Int?]) -> List<List<Int>> {
  var members = Map<Int, List<Int>>()
  for object, knot in knot_of {
    if knot is some(label) { members.get_or_insert(label, []).push(object) }
  }

  members.values()
}

type State = waiting | on_path(depth: Int) | drawn(turn: Int)

// What the search knows about a piece. A cut shrinks a piece without visiting its neighbors' lists,
// so the lists may also name pieces that no longer overlap this one.
data Node { hides: List<Int>, hidden_by: List<Int> = [], knot: Int?, state: State = :waiting }

// A depth-first search, which draws a piece once it has drawn all that the piece hides. A cut only
// undoes part of the path, and never what has been drawn.
type Sorter {
  // In the same order as the Dissection's pieces.
  nodes: List<Node>,
  // The pieces to start from, with the next one last.
  starts: List<Int>,
  // Each piece here hides the next, and none hides an earlier one.
  path: List<Int> = [],
  drawn_count: Int = 0,
}

fn Sorter.new(objects: [Cuboid], hides: [List<Int>], knot_of: [Int?]) -> Sorter {
  var nodes = List.filled_by(objects.size, id => Node { hides: hides[id], knot: knot_of[id] })
  for near, hidden in hides {
    for far in hidden { nodes[far].hidden_by.push(near) }
  }

  // Starting with the farthest keeps the path short, and gives the order that an artist expects.
  var starts = List.filled_by(objects.size, id => id)
  starts.sort_by_int(id => objects[id].x.low + objects[id].y.low + objects[id].z.low)
  starts.reverse()
  Sorter { nodes, starts }
}

// Returns a cycle of pieces from the end of the path, or none once everything is drawn.
fn Sorter.draw_until_stuck(edit self, parts: Dissection) -> List<Int>? {
  loop {
    if @path.last() is some(id) {
      if @next_hidden(parts, id) is some(hidden) {
        if @enter(parts, hidden) is some(cycle) { return cycle }
      } else {
        _ = @path.pop()
        @nodes[id].state = :drawn(@drawn_count)
        @drawn_count += 1
      }
    } else {
      start = try @starts.last()
      if @nodes[start].state is :drawn(_) { _ = @starts.pop() } else { _ = @enter(parts, start) }
    }
  }
}

// Whether `far` still has to be drawn before `near` can be.
fn Sorter.waits_for(self, parts: Dissection, near: Int, far: Int) -> Bool {
  @nodes[far].state is not :drawn(_) and parts.pieces[near].box.hides(parts.pieces[far].box)
}

fn Sorter.next_hidden(edit self, parts: Dissection, id: Int) -> Int? {
  while @nodes[id].hides.last() is some(hidden) {
    if @waits_for(parts, id, hidden) { return hidden }
    _ = @nodes[id].hides.pop()
  }

  none
}

// Adds a piece to the path. If that makes an end of the path into a cycle, this returns the
// shortest such end, less the pieces that the cycle doesn't need.
fn Sorter.enter(edit self, parts: Dissection, id: Int) -> List<Int>? {
  @nodes[id].state = :on_path(@path.size)
  @path.push(id)
  @shortcut_from(parts, try @deepest_hidden(parts, id))
}

// The depth of the last piece on the path that this one hides.
fn Sorter.deepest_hidden(self, parts: Dissection, id: Int) -> Int? {
  var deepest: Int? = none
  for hidden in @nodes[id].hides {
    if @nodes[hidden].state is :on_path(depth) and @waits_for(parts, id, hidden) {
      deepest = max(depth, deepest else depth)
    }
  }

  deepest
}

// The pieces on the path from `depth` on, less those that a shortcut passes by.
fn Sorter.shortcut_from(self, parts: Dissection, depth: Int) -> List<Int> {
  var kept: List<Int> = [@path[depth]], at = depth
  while at < @path.size - 1 {
    at = @deepest_hidden(parts, @path[at]) else panic("each piece hides the next")
    kept.push(@path[at])
  }

  kept
}

// Makes one cut. If that isn't enough, the search will meet what's left of the cycle.
fn Sorter.break_cycle(edit self, edit parts: Dissection, cycle: [Int], rules: CutRules) {
  claim parts.objects == old parts.objects and parts.faces == old parts.faces

  roles = cycle.map(id => rules.role_of(parts.pieces[id].object))
  candidates = cycles.candidates(boxes_of(parts, cycle), roles, parts.faces)
  best = candidates.max_by(it => @routes_severed(parts, cycle[it.position], it.plane))
    else panic("every cycle has a candidate")

  id = cycle[best.position]
  var objects =
    (cycle[best.position..] + cycle[..best.position]).map(each => parts.pieces[each].object)
  objects.dedup()
  if objects.last() == objects.first() { _ = objects.pop() }

  // allow(slow-guard): it walks one short cycle, and no object is split without that check.
  parts.cut(id, best.plane, objects)
  @back_out_of(id)
  @add_near_half(parts, id)
}

fn boxes_of(parts: Dissection, ids: [Int]) -> List<Cuboid> { ids.map(id => parts.pieces[id].box) }

// How many pairs of pieces in the knot would no longer be linked through this piece after a cut.
// The more there are, the more cycles the cut is likely to break.
fn Sorter.routes_severed(self, parts: Dissection, id: Int, plane: Plane) -> Int {
  node = @nodes[id]
  (far_half, near_half) = parts.pieces[id].box.split(plane)
  before_far_half = node.hidden_by.count(other => {
    @nodes[other].knot == node.knot
      and @waits_for(parts, other, id)
      and not parts.pieces[other].box.hides(near_half)
  })

  behind_near_half = node.hides.count(other => {
    @nodes[other].knot == node.knot
      and @waits_for(parts, id, other)
      and not far_half.hides(parts.pieces[other].box)
  })

  before_far_half * behind_near_half
}

fn Sorter.back_out_of(edit self, id: Int) {
  while @path.pop() is some(last) {
    @nodes[last].state = :waiting
    if last == id { return }
  }
}

// Makes a node for the newest piece, which was just cut from the one at `far_half`.
fn Sorter.add_near_half(edit self, parts: Dissection, far_half: Int) {
  id = @nodes.size
  @nodes.push(Node { hides: [], knot: @nodes[far_half].knot })
  hides = @nodes[far_half].hides.filter(other => @waits_for(parts, id, other)) + [far_half]
  hidden_by = @nodes[far_half].hidden_by.filter(other => @waits_for(parts, other, id))
  for other in hides { @link(id, other) }
  for other in hidden_by { @link(other, id) }
  @starts.push(id)
}

fn Sorter.link(edit self, near: Int, far: Int) {
  @nodes[near].hides.push(far)
  @nodes[far].hidden_by.push(near)
}

fn Sorter.turns(self) -> List<Int> {
  @nodes.map(node => {
    :drawn(turn) = node.state else panic("the search ends only when every piece is drawn")
    turn
  })
}
