// The terms and lemmas for proving that no chain is missed.
part of chains

proof fn one_step(boxes: [Cuboid], piece: Int, ends: [Int]) {
  claim leads_to_any(boxes, piece, ends)
    == (ends.has(piece) or any next in 0..piece {
      hides_earlier(boxes, piece, next) and leads_to_any(boxes, next, ends)
    })
}

proof fn is_transitive(boxes: [Cuboid], near: Int, middle: Int, far: Int) {
  require leads_to(boxes, near, middle), leads_to(boxes, middle, far)
  decreases near
  claim leads_to(boxes, near, far)

  prove every next in 0..near {
    if leads_to(boxes, next, middle) { leads_to(boxes, next, far) }
  } by {
    is_transitive(boxes, next, middle, far)
  }
}

spec fn never_rise(ranks: [Rank], boxes: [Cuboid]) -> Bool {
  every near, rank in ranks {
    every far in 0..near {
      if hides_earlier(boxes, near, far) { ranks[far].is_at_most(rank) }
    }
  }
}

proof fn ranks_follow_chains(ranks: [Rank], boxes: [Cuboid], near: Int, far: Int) {
  require never_rise(ranks, boxes)
  decreases near
  claim if 0 <= near < ranks.size and leads_to(boxes, near, far) {
    0 <= far and ranks[far].is_at_most(ranks[near])
  }

  prove every next in 0..min(near, ranks.size) {
    if leads_to(boxes, next, far) { 0 <= far and ranks[far].is_at_most(ranks[next]) }
  } by {
    ranks_follow_chains(ranks, boxes, next, far)
  }
}

// `found` has each piece that `near` hides, of those that lead to an end.
spec fn has_those_after(found: [Int], near: Int, boxes: [Cuboid], ends: [Int]) -> Bool {
  every far in 0..near {
    if hides_earlier(boxes, near, far) and leads_to_any(boxes, far, ends) { found.has(far) }
  }
}

// `found` has each piece that hides `far`, of those that `near` leads to.
spec fn has_those_before(found: [Int], far: Int, boxes: [Cuboid], near: Int) -> Bool {
  every other in 0..near {
    if hides_earlier(boxes, other, far) and leads_to(boxes, near, other) { found.has(other) }
  }
}

proof fn whole_chain_is_found(found: [Int], boxes: [Cuboid], near: Int, piece: Int, end: Int) {
  require found.has(end), every far in found { has_those_before(found, far, boxes, near) }
  decreases piece
  claim if piece < near and leads_to(boxes, near, piece) and leads_to(boxes, piece, end) {
    found.has(piece)
  }

  prove every next in 0..piece {
    if piece < near
        and leads_to(boxes, near, piece)
        and hides_earlier(boxes, piece, next)
        and leads_to(boxes, next, end) {
      found.has(next)
    }
  } by {
    is_transitive(boxes, near, piece, next)
    whole_chain_is_found(found, boxes, near, next, end)
  }
}
