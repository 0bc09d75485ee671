// Finds the boxes that overlap an outline on screen, without comparing it with all of them.
import ./geometry { Cuboid, Outline, Span }

const leaf_size = 8

data Entry { id: Int, outline: Outline }

// A fork's outline surrounds all the entries below it.
type Tree = leaf(List<Entry>) | fork(Outline, Tree, Tree)

// `entries` has the outline of each box, in the same order, and `tree` has them sorted by place.
pub type Screen { pub readonly boxes: List<Cuboid>, entries: List<Entry>, tree: Tree }
  claim is_sound(@tree)
  claim @entries.size == @boxes.size
  claim every id, entry in @entries {
    entry.id == id and entry.outline == @boxes[id].outline() and holds(@tree, entry)
  }

pub fn Screen.new(take boxes: List<Cuboid>) -> Screen {
  claim result.boxes == old boxes

  entries = List.filled_by(boxes.size, id => Entry { id, outline: boxes[id].outline() })
  Screen { boxes, entries, tree: build(entries) }
}

// Returns positions in `boxes`, in no particular order.
pub fn Screen.overlapping(self, outline: Outline) -> List<Int> {
  claim every id, box in @boxes {
    if box.outline().overlaps(outline) { result.has(id) }
  }

  var found = List<Int>()
  search(@tree, outline, edit found)
  found
}

// The other boxes that this one hides, in order.
pub fn Screen.hidden_behind(self, id: Int) -> List<Int> {
  var hidden = @overlapping(@entries[id].outline)
  hidden.retain(other => other != id and @boxes[id].hides(@boxes[other]))
  hidden.sort()
  hidden
}

// Whether the boxes can be drawn in the order that they're in.
pub fn Screen.is_back_to_front(self) -> Bool {
  claim if result { geometry.is_back_to_front(@boxes) }

  for id, box in @boxes {
    for other in @overlapping(@entries[id].outline) {
      if other > id and box.hides(@boxes[other]) { return false }
    }
  }

  true
}

fn build(take entries: List<Entry>) -> Tree {
  claim is_sound(result)
  claim every entry: Entry { holds(result, entry) == (old entries).has(entry) }

  if entries.size <= leaf_size { return :leaf(entries) }

  bounds = surround(entries)
  sort_along_widest(edit entries)
  second_half = entries.split_off(entries.size / 2)
  :fork(bounds, build(entries), build(second_half))
}

fn surround(entries: [Entry]) -> Outline {
  require entries.size > 0
  claim every entry in entries { surrounds(result, entry.outline) }

  var bounds = entries[0].outline
  for entry in entries { bounds = bounds.join(entry.outline) }
  bounds
}

// This goes by the outlines' middles, so that one long wall or one huge floor doesn't decide it.
fn sort_along_widest(edit entries: List<Entry>) {
  claim is_permutation(entries, old entries)

  if spread(entries, outline => outline.xz) >= spread(entries, outline => outline.yz) {
    entries.sort_by_int(entry => twice_the_middle(entry.outline.xz))
  } else {
    entries.sort_by_int(entry => twice_the_middle(entry.outline.yz))
  }
}

fn twice_the_middle(span: Span) -> Int { span.low + span.high }

fn spread(entries: [Entry], side: fn(Outline) -> Span) -> Int {
  middles = entries.map(entry => twice_the_middle(side(entry.outline)))
  if middles.min() is some(least) and middles.max() is some(most) { most - least } else { 0 }
}

fn search(tree: Tree, outline: Outline, edit found: List<Int>) {
  proved require is_sound(tree)
  claim every id in old found { found.has(id) }
  claim every entry: Entry {
    if holds(tree, entry) and entry.outline.overlaps(outline) { found.has(entry.id) }
  }

  match tree {
    :leaf(entries) => for entry in entries {
      if entry.outline.overlaps(outline) { found.push(entry.id) }
    }
    :fork(bounds, first, second) => if bounds.overlaps(outline) {
      search(first, outline, edit found)
      search(second, outline, edit found)
    }
  }
}

spec fn includes(outer: Span, inner: Span) -> Bool {
  outer.low <= inner.low and inner.high <= outer.high
}

spec fn surrounds(outer: Outline, inner: Outline) -> Bool {
  includes(outer.xy, inner.xy) and includes(outer.xz, inner.xz) and includes(outer.yz, inner.yz)
}

spec fn holds(tree: Tree, entry: Entry) -> Bool {
  match tree {
    :leaf(entries) => entries.has(entry)
    :fork(_, first, second) => holds(first, entry) or holds(second, entry)
  }
}

spec fn is_sound(tree: Tree) -> Bool {
  :fork(bounds, first, second) = tree else return true
  is_sound(first) and is_sound(second) and every entry: Entry {
    if holds(tree, entry) { surrounds(bounds, entry.outline) }
  }
}
