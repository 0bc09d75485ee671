// Finds the boxes that overlap an outline on screen, without comparing it with all of them.
import ./geometry { Cuboid, Outline, Span, covers }

const leaf_size = 8

data Entry { id: Int, outline: Outline }

// An outline that surrounds some entries, and the least of their ids.
data Envelope { outline: Outline, least_id: Int }

// A fork has the envelope of all the entries below it.
type Tree = leaf(List<Entry>) | fork(Envelope, Tree, Tree)

// `entries` has the outline of each box, in the same order, and `tree` has them sorted by place.
pub type Screen { pub readonly boxes: List<Cuboid>, entries: List<Entry>, tree: Tree }
  claim is_sound(@tree)
  claim @entries.size == @boxes.size
  claim every id, entry in @entries {
    entry.id == id and entry.outline == @boxes[id].outline() and holds(@tree, entry)
  }
  claim every entry: Entry { holds(@tree, entry) == @entries.has(entry) }

pub fn Screen.new(take boxes: List<Cuboid>) -> Screen {
  claim result.boxes == old boxes

  entries = List.filled_by(boxes.size, id => Entry { id, outline: boxes[id].outline() })
  Screen { boxes, entries, tree: build(entries) }
}

// Returns positions in `boxes`, in no particular order.
pub fn Screen.overlapping(self, outline: Outline) -> List<Int> {
  claim every id: Int {
    result.has(id) == (0 <= id < @boxes.size and @boxes[id].outline().overlaps(outline))
  }

  @overlapping_before(outline, @boxes.size)
}

// The same for the boxes before `end`. Later ones cost little, however many of them overlap.
pub fn Screen.overlapping_before(self, outline: Outline, end: Int) -> List<Int> {
  claim every id: Int {
    result.has(id) == (0 <= id < min(end, @boxes.size) and @boxes[id].outline().overlaps(outline))
  }

  var found = List<Int>()
  search(@tree, outline, end, edit found)
  found
}

// The other boxes that this one hides, in order.
pub fn Screen.hidden_behind(self, id: Int) -> List<Int> {
  require 0 <= id < @boxes.size
  claim every other: Int {
    result.has(other)
      == (0 <= other < @boxes.size and other != id and covers(@boxes[id], @boxes[other]))
  }

  var hidden = @overlapping(@entries[id].outline)
  hidden.retain(other => other != id and @boxes[id].hides(@boxes[other]))
  hidden.sort()
  hidden
}

// Whether the boxes can be drawn in the order that they're in.
pub fn Screen.is_back_to_front(self) -> Bool {
  claim result == geometry.is_back_to_front(@boxes)

  for id, box in @boxes {
    for other in @overlapping(@entries[id].outline) {
      if other > id and box.hides(@boxes[other]) { return false }
    }
  }

  true
}

fn build(take entries: List<Entry>) -> Tree {
  claim is_sound(result)
  claim every entry: Entry { holds(result, entry) == (old entries).has(entry) }

  if entries.size <= leaf_size { return :leaf(entries) }

  envelope = surround(entries)
  sort_along_widest(edit entries)
  second_half = entries.split_off(entries.size / 2)
  :fork(envelope, build(entries), build(second_half))
}

fn surround(entries: [Entry]) -> Envelope {
  require entries.size > 0
  claim every entry in entries { surrounds(result, entry) }

  var outline = entries[0].outline, least_id = entries[0].id
  for entry in entries {
    outline = outline.join(entry.outline)
    least_id = min(least_id, entry.id)
  }

  Envelope { outline, least_id }
}

// This goes by the outlines' middles, so that one long wall or one huge floor doesn't decide it.
fn sort_along_widest(edit entries: List<Entry>) {
  claim is_permutation(entries, old entries)

  if spread(entries, outline => outline.xz) >= spread(entries, outline => outline.yz) {
    entries.sort_by_int(entry => twice_the_middle(entry.outline.xz))
  } else {
    entries.sort_by_int(entry => twice_the_middle(entry.outline.yz))
  }
}

fn twice_the_middle(span: Span) -> Int { span.low + span.high }

fn spread(entries: [Entry], side: fn(Outline) -> Span) -> Int {
  middles = entries.map(entry => twice_the_middle(side(entry.outline)))
  if middles.min() is some(least) and middles.max() is some(most) { most - least } else { 0 }
}

fn search(tree: Tree, outline: Outline, end: Int, edit found: List<Int>) {
  proved require is_sound(tree)
  claim every id in old found { found.has(id) }
  claim every entry: Entry {
    if holds(tree, entry) and entry.id < end and entry.outline.overlaps(outline) {
      found.has(entry.id)
    }
  }

  claim every id in found {
    (old found).has(id)
      or id < end and any entry: Entry {
        entry.id == id and holds(tree, entry) and entry.outline.overlaps(outline)
      }
  }

  match tree {
    :leaf(entries) => for entry in entries {
      if entry.id < end and entry.outline.overlaps(outline) { found.push(entry.id) }
    }
    :fork(envelope, first, second) => if envelope.least_id < end
        and envelope.outline.overlaps(outline) {
      search(first, outline, end, edit found)
      search(second, outline, end, edit found)
    }
  }
}

spec fn includes(outer: Span, inner: Span) -> Bool {
  outer.low <= inner.low and inner.high <= outer.high
}

spec fn surrounds(envelope: Envelope, entry: Entry) -> Bool {
  envelope.least_id <= entry.id
    and includes(envelope.outline.xy, entry.outline.xy)
    and includes(envelope.outline.xz, entry.outline.xz)
    and includes(envelope.outline.yz, entry.outline.yz)
}

spec fn holds(tree: Tree, entry: Entry) -> Bool {
  match tree {
    :leaf(entries) => entries.has(entry)
    :fork(_, first, second) => holds(first, entry) or holds(second, entry)
  }
}

spec fn is_sound(tree: Tree) -> Bool {
  :fork(envelope, first, second) = tree else return true
  is_sound(first) and is_sound(second) and every entry: Entry {
    if holds(tree, entry) { surrounds(envelope, entry) }
  }
}
