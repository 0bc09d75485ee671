// Finds the places where a character would be caught in a cycle.
part proofs/walking

import ./chains { Chains }
import ./character { Body, Character, is_behind, is_body, is_in_front, spot_of }
import ./close_up { CloseUp }
import ./geometry { Cuboid }
import ./hiding { Hiding }
import ./order { Drawing }
import ./place { Place, Places, is_listed, record, times_listed }
import ./screen { Screen }
import ./standing { can_stand, is_on_top, leads_to, leads_to_any, needs_cuts }
import ./zone { Spot, Zone, has, is_all_or_nothing, is_apart, is_within }

pub fn find_places(drawing: Drawing, character: Character) -> Places {
  claim every body: Body {
    if is_body(character, body, body.box.z.low) {
      is_listed(result, spot_of(body), body.box.z.low) == needs_cuts(body, drawing.screen.boxes)
    }
  }

  claim every spot: Spot {
    every z: Int { times_listed(result, spot, z) <= 1 }
  }

  boxes = drawing.screen.boxes
  chains = Chains(Hiding(drawing.screen), character)
  tops = footholds_by_height(boxes, character)
  var places = Places()
  for z, footholds in tops {
    invariant every body: Body {
      if is_body(character, body, body.box.z.low) {
        is_listed(places, spot_of(body), body.box.z.low)
          == (tops.has(body.box.z.low)
            and not _rest.has(body.box.z.low)
            and needs_cuts(body, boxes))
      }
    }

    invariant every spot: Spot {
      every height: Int {
        times_listed(places, spot, height) <= Int(tops.has(height) and not _rest.has(height))
      }
    }

    Level { drawing, chains, character, z }.add_places(footholds, edit places)
  }

  places
}

// Where the character can stand on a box, at each height that has any, and at the ground's.
fn footholds_by_height(boxes: [Cuboid], character: Character) -> Map<Int, List<Zone>> {
  claim result.has(0) and every box in boxes { result.has(box.z.high) }
  claim every z, footholds in result { are_footholds(footholds, boxes, character, z) }

  var tops = Map.of_pairs([(0, List<Zone>())])
  for at, box in boxes {
    invariant tops.has(0) and every done in boxes[..at] { tops.has(done.z.high) }
    invariant every z, footholds in tops { are_footholds(footholds, boxes[..at], character, z) }

    tops.get_or_insert(box.z.high, []).push(character.over(box))
  }

  tops
}

// The search at one height. Pieces go by their turns in the drawing order.
type Level { drawing: read Drawing, chains: read Chains, character: Character, z: Int }
  claim @chains.boxes() == @drawing.screen.boxes

// The zone where the character and a piece overlap, with one of them in front.
data Overlap { piece: Int, zone: Zone }

fn pieces_of(overlaps: [Overlap]) -> List<Int> { overlaps.map(overlap => overlap.piece) }

// All that matters to a character in some zone.
data Surroundings {
  // Where it can stand, or none if that's everywhere.
  footholds: List<Zone>?,
  // Where it would be inside a piece.
  obstacles: List<Zone> = [],
  // The pieces that it hides, and those that hide it.
  behind: List<Overlap> = [],
  in_front: List<Overlap> = [],
}

fn Level.add_places(self, footholds: [Zone], edit places: Places) {
  proved require are_footholds(footholds, @drawing.screen.boxes, @character, @z)
  claim every body: Body {
    if is_body(@character, body, body.box.z.low) {
      is_listed(places, spot_of(body), body.box.z.low)
        == (is_listed(old places, spot_of(body), body.box.z.low)
          or body.box.z.low == @z and needs_cuts(body, @drawing.screen.boxes))
    }
  }

  claim every spot: Spot {
    every z: Int {
      times_listed(places, spot, z) <= times_listed(old places, spot, z) + Int(z == @z)
    }
  }

  spec boxes = @drawing.screen.boxes
  nearby = @survey(footholds)
  prove every body: Body {
    if is_body(@character, body, @z) {
      is_trapped(nearby, spot_of(body), boxes) == needs_cuts(body, boxes)
    }
  } by {
    traps_are_cycles(nearby, body, boxes)
  }

  if nearby.extent() is some(zone) { @search(zone, nearby, edit places) }
}

// The pieces that the character may overlap on screen as it stands at this height, and perhaps
// more.
fn Level.pieces_in_view(self, footholds: [Zone]) -> Set<Int> {
  claim every piece in result { 0 <= piece < @drawing.screen.boxes.size }
  claim every body: Body {
    if is_body(@character, body, @z) and (@z == 0 or is_in_any(footholds, spot_of(body))) {
      every piece, box in @drawing.screen.boxes {
        if is_in_front(body, box) or is_behind(body, box) { result.has(piece) }
      }
    }
  }

  screen = @drawing.screen
  var pieces = Set<Int>()
  if @z == 0 {
    for piece in 0..screen.boxes.size { _ = pieces.add(piece) }
  } else {
    for zone in footholds { pieces.extend(@pieces_around(zone)) }
  }

  pieces
}

fn Level.pieces_around(self, zone: Zone) -> List<Int> {
  claim every piece in result { 0 <= piece < @drawing.screen.boxes.size }
  claim every body: Body {
    if is_body(@character, body, @z) and has(zone, spot_of(body)) {
      every piece, box in @drawing.screen.boxes {
        if is_in_front(body, box) or is_behind(body, box) { result.has(piece) }
      }
    }
  }

  @drawing.screen.overlapping(@character.sweep(zone, @z).outline())
}

fn Level.survey(self, footholds: [Zone]) -> Surroundings {
  proved require are_footholds(footholds, @drawing.screen.boxes, @character, @z)
  claim every back in result.behind { 0 <= back.piece < @drawing.screen.boxes.size }
  claim every body: Body {
    if is_body(@character, body, @z) { is_true_of(result, body, @drawing.screen.boxes) }
  }

  screen = @drawing.screen
  pieces = @pieces_in_view(footholds).keys()
  var nearby = Surroundings { footholds: if @z == 0 { none } else { copy footholds } }
  for at, piece in pieces {
    invariant every back in nearby.behind { 0 <= back.piece < @drawing.screen.boxes.size }
    invariant every body: Body {
      if is_body(@character, body, @z) {
        every other: Int {
          overlaps_at(nearby.behind, other, spot_of(body))
            == (pieces[..at].has(other) and is_in_front(body, screen.boxes[other]))
        }
      }
    }

    invariant every body: Body {
      if is_body(@character, body, @z) {
        every other: Int {
          overlaps_at(nearby.in_front, other, spot_of(body))
            == (pieces[..at].has(other) and is_behind(body, screen.boxes[other]))
        }
      }
    }

    invariant every body: Body {
      if is_body(@character, body, @z) {
        is_in_any(nearby.obstacles, spot_of(body)) == any other in pieces[..at] {
          is_in_front(body, screen.boxes[other]) and is_behind(body, screen.boxes[other])
        }
      }
    }

    hiding = @character.in_front_of(screen.boxes[piece], @z)
    hidden = @character.behind(screen.boxes[piece], @z)
    if hiding is some(zone) { nearby.behind.push(Overlap { piece, zone }) }
    if hidden is some(zone) { nearby.in_front.push(Overlap { piece, zone }) }
    if hiding is some(first) and hidden is some(second) and first.meet(second) is some(inside) {
      nearby.obstacles.push(inside)
    }
  }

  nearby
}

// A zone that includes every position where something hides the character.
fn Surroundings.extent(self) -> Zone? {
  claim every overlap in @in_front { result is some(all) and is_within(overlap.zone, all) }

  var extent = try @in_front.first()?.zone
  for overlap in @in_front { extent = extent.join(overlap.zone) }
  extent
}

// Keeps what matters in a smaller zone. Returns none if the character plainly needs no cuts there.
fn Surroundings.within(self, zone: Zone) -> Surroundings? {
  claim if result is some(kept) { is_part(kept, self, zone) and all_matter(kept, zone) }
  claim every trap: Trap {
    if has(zone, trap.spot) and trap.end < trap.start and is_set(self, trap) {
      result is some(kept) and is_set(kept, trap)
    }
  }

  if @obstacles.any(obstacle => obstacle.includes(zone)) { return none }

  var footholds: List<Zone>? = none
  if @footholds is some(all) and not all.any(foothold => foothold.includes(zone)) {
    touching = all.filter(foothold => foothold.overlaps(zone))
    if touching.is_empty() { return none }
    footholds = touching
  }

  prove every spot: Spot {
    if has(zone, spot) {
      has_footing(footholds, spot) == has_footing(@footholds, spot)
    }
  }

  // A piece only hides earlier ones, so a cycle has to run from a later piece that's behind the
  // character to an earlier one that's in front of it.
  var behind = @behind.filter(overlap => overlap.zone.overlaps(zone))
  var in_front = @in_front.filter(overlap => overlap.zone.overlaps(zone))

  latest = try pieces_of(behind).max()
  earliest = try pieces_of(in_front).min()

  if latest <= earliest { return none }

  behind.retain(overlap => overlap.piece > earliest)
  in_front.retain(overlap => overlap.piece < latest)
  obstacles = @obstacles.filter(obstacle => obstacle.overlaps(zone))

  Surroundings { footholds, obstacles, behind, in_front }
}

fn Surroundings.zones(self) -> List<Zone> {
  claim every overlap in @behind { result.has(overlap.zone) }
  claim every overlap in @in_front { result.has(overlap.zone) }
  claim every obstacle in @obstacles { result.has(obstacle) }
  claim if @footholds is some(footholds) {
    every foothold in footholds { result.has(foothold) }
  }

  var zones = (@behind + @in_front).map(overlap => overlap.zone) + @obstacles
  if @footholds is some(footholds) { zones.extend(footholds) }
  zones
}

// Splits the zone until all its positions are alike, and then lets one of them stand for the rest.
fn Level.search(self, zone: Zone, around: Surroundings, edit places: Places) {
  proved require every back in around.behind { 0 <= back.piece < @drawing.screen.boxes.size }
  claim every spot: Spot {
    every z: Int {
      if is_listed(old places, spot, z) { is_listed(places, spot, z) }
    }
  }

  // No place is missed.
  claim every trap: Trap {
    if has(zone, trap.spot)
        and trap.end < trap.start
        and is_sprung(around, trap, @drawing.screen.boxes) {
      is_listed(places, trap.spot, @z)
    }
  }

  // No place is made up.
  claim every spot: Spot {
    every z: Int {
      if is_listed(places, spot, z) and not is_listed(old places, spot, z) {
        z == @z and has(zone, spot) and is_trapped(around, spot, @drawing.screen.boxes)
      }
    }
  }

  // No position is listed twice.
  claim every spot: Spot {
    every z: Int {
      times_listed(places, spot, z)
        <= times_listed(old places, spot, z) + Int(z == @z and has(zone, spot))
    }
  }

  nearby = around.within(zone) else return
  proof trapped_in_all(nearby, around, zone, @drawing.screen.boxes)
  var halves = zone.split_by(nearby.zones())
  if halves is none {
    prove every spot: Spot {
      if has(zone, spot) { can_be_at(nearby, spot) }
    }

    caught = pieces_in_cycles(@chains, nearby)
    if caught.is_empty() { return }
    proof trapped_throughout(nearby, zone, @drawing.screen.boxes)

    place = Place { z: @z, zone }
    pieces = caught.map(turn => @drawing.parts.pieces[turn])
    close_up = CloseUp(pieces, @character, place, @drawing.rules)

    // New pieces have new outlines, which may tell the zone's positions apart after all.
    halves = zone.split_by(close_up.boxes().flat_map(box => @character.overlap_zones(box, @z)))
    if halves is none { record(edit places, close_up.further_cuts(), place) }
  }

  if halves is some((first, second)) {
    @search(first, nearby, edit places)
    @search(second, nearby, edit places)
  }
}

// The pieces that are on a chain from one that the character hides to one that hides it, in order.
fn pieces_in_cycles(chains: Chains, nearby: Surroundings) -> List<Int> {
  proved require every back in nearby.behind { 0 <= back.piece < chains.boxes().size }
  claim result.is_empty() == every back in nearby.behind {
    not leads_to_any(chains.boxes(), back.piece, pieces_of(nearby.in_front))
  }

  chains.between(pieces_of(nearby.behind), pieces_of(nearby.in_front))
}
