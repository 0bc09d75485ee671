// The terms and lemmas for proving that the search finds the right places.
part of walking

// A position, a piece that the character might hide there, and one that might hide it.
spec data Trap { spot: Spot, start: Int, end: Int }

spec fn is_in_any(zones: [Zone], spot: Spot) -> Bool {
  any zone in zones { has(zone, spot) }
}

spec fn has_footing(footholds: List<Zone>?, spot: Spot) -> Bool {
  if footholds is some(zones) { is_in_any(zones, spot) } else { true }
}

spec fn can_be_at(nearby: Surroundings, spot: Spot) -> Bool {
  has_footing(nearby.footholds, spot) and not is_in_any(nearby.obstacles, spot)
}

spec fn overlaps_at(overlaps: [Overlap], piece: Int, spot: Spot) -> Bool {
  any overlap in overlaps { overlap.piece == piece and has(overlap.zone, spot) }
}

// The character can stand there, and does hide the one piece and get hidden by the other.
spec fn is_set(nearby: Surroundings, trap: Trap) -> Bool {
  can_be_at(nearby, trap.spot)
    and overlaps_at(nearby.behind, trap.start, trap.spot)
    and overlaps_at(nearby.in_front, trap.end, trap.spot)
}

// A chain of pieces joins the two, so the character is caught in a cycle.
spec fn is_sprung(nearby: Surroundings, trap: Trap, boxes: [Cuboid]) -> Bool {
  is_set(nearby, trap) and leads_to(boxes, trap.start, trap.end)
}

spec fn is_trapped(nearby: Surroundings, spot: Spot, boxes: [Cuboid]) -> Bool {
  any trap: Trap { trap.spot == spot and is_sprung(nearby, trap, boxes) }
}

// `kept` has no overlap that `all` lacks, and in the zone they agree on where the character can be.
spec fn is_part(kept: Surroundings, all: Surroundings, zone: Zone) -> Bool {
  (every overlap in kept.behind { all.behind.has(overlap) })
    and (every overlap in kept.in_front { all.in_front.has(overlap) })
    and every spot: Spot {
      if has(zone, spot) { can_be_at(kept, spot) == can_be_at(all, spot) }
    }
}

// Everything reaches into the zone, no obstacle fills it, and there's somewhere in it to stand on.
spec fn all_matter(nearby: Surroundings, zone: Zone) -> Bool {
  (every overlap in nearby.behind { not is_apart(zone, overlap.zone) })
    and (every overlap in nearby.in_front { not is_apart(zone, overlap.zone) })
    and (every obstacle in nearby.obstacles { not is_all_or_nothing(zone, obstacle) })
    and if nearby.footholds is some(footholds) {
      footholds.size > 0 and every foothold in footholds { not is_apart(zone, foothold) }
    } else {
      true
    }
}

// Where all the positions are alike, one chain catches the character at each of them.
proof fn trapped_throughout(nearby: Surroundings, zone: Zone, boxes: [Cuboid]) {
  require every spot: Spot {
    if has(zone, spot) { can_be_at(nearby, spot) }
  }

  require every overlap in nearby.behind { is_within(zone, overlap.zone) }
  require every overlap in nearby.in_front { is_within(zone, overlap.zone) }
  require any back in nearby.behind { leads_to_any(boxes, back.piece, pieces_of(nearby.in_front)) }
  claim every spot: Spot {
    if has(zone, spot) { is_trapped(nearby, spot, boxes) }
  }

  ends = pieces_of(nearby.in_front)
  if nearby.behind.first_where(it => leads_to_any(boxes, it.piece, ends)) is some(back)
      and nearby.in_front.first_where(it => leads_to(boxes, back.piece, it.piece)) is some(front) {
    prove every spot: Spot {
      if has(zone, spot) { is_trapped(nearby, spot, boxes) }
    } by {
      prove is_sprung(nearby, Trap { spot, start: back.piece, end: front.piece }, boxes)
    }
  }
}

proof fn trapped_in_all(kept: Surroundings, all: Surroundings, zone: Zone, boxes: [Cuboid]) {
  require is_part(kept, all, zone)
  claim every spot: Spot {
    if has(zone, spot) and is_trapped(kept, spot, boxes) { is_trapped(all, spot, boxes) }
  }
}

spec fn are_footholds(zones: [Zone], boxes: [Cuboid], character: Character, z: Int) -> Bool {
  every body: Body {
    if is_body(character, body, z) { is_in_any(zones, spot_of(body)) == is_on_top(body, boxes) }
  }
}

// The survey is right about whether the character can stand here, and if so, about what it
// overlaps.
spec fn is_true_of(nearby: Surroundings, body: Body, boxes: [Cuboid]) -> Bool {
  spot = spot_of(body)
  if not can_stand(body, boxes) { return not can_be_at(nearby, spot) }
  can_be_at(nearby, spot)
    and (every piece: Int {
      overlaps_at(nearby.behind, piece, spot)
        == (0 <= piece < boxes.size and is_in_front(body, boxes[piece]))
    })
    and every piece: Int {
      overlaps_at(nearby.in_front, piece, spot)
        == (0 <= piece < boxes.size and is_behind(body, boxes[piece]))
    }
}

proof fn traps_are_cycles(nearby: Surroundings, body: Body, boxes: List<Cuboid>) {
  require is_true_of(nearby, body, boxes)
  claim is_trapped(nearby, spot_of(body), boxes) == needs_cuts(body, boxes)
  claim every trap: Trap {
    if trap.spot == spot_of(body) and is_sprung(nearby, trap, boxes) { trap.end < trap.start }
  }

  prove every start in 0..boxes.size {
    every end in 0..boxes.size {
      is_sprung(nearby, Trap { spot: spot_of(body), start, end }, boxes)
        == (can_stand(body, boxes)
          and is_in_front(body, boxes[start])
          and leads_to(boxes, start, end)
          and is_behind(body, boxes[end]))
    }
  }
}
