// Finds the places where a character would be caught in a cycle, and the cuts that would free it.
import graph
import ./character { Character }
import ./collision { Collision }
import ./dissection { Piece }
import ./geometry { Cuboid, Plane }
import ./order { Drawing }
import ./zone { Zone }

pub data FurtherCut { piece: Piece, plane: Plane }

pub data Place { z: Int, zone: Zone }

// The places where the character needs further cuts, by the cuts that are enough there. No position
// is in two of the places.
pub type Places = Map<List<FurtherCut>, List<Place>>

pub fn find_places(drawing: Drawing, character: Character) -> Places {
  boxes = drawing.screen.boxes
  hides = List.filled_by(boxes.size, id => drawing.screen.hidden_behind(id))
  var tops = Map.of_pairs([(0, List<Zone>())])
  for box in boxes { tops.get_or_insert(box.z.high, []).push(character.over(box)) }

  var places = Places()
  for z, footholds in tops {
    level = Level { drawing, hides, character, z }
    nearby = level.survey(footholds)
    if nearby.extent() is some(zone) { level.search(zone, nearby, edit places) }
  }

  places
}

// The search at one height. Pieces go by their turns in the drawing order.
type Level { drawing: read Drawing, hides: [List<Int>], character: Character, z: Int }

// The zone where the character and a piece overlap, with one of them in front.
data Overlap { piece: Int, zone: Zone }

// All that matters to a character in some zone.
data Surroundings {
  // Where it can stand, or none if that's everywhere.
  footholds: List<Zone>?,
  // Where it would be inside a piece.
  obstacles: List<Zone> = [],
  // The pieces that it hides, and those that hide it.
  behind: List<Overlap> = [],
  in_front: List<Overlap> = [],
}

fn Level.survey(self, footholds: [Zone]) -> Surroundings {
  screen = @drawing.screen
  is_ground = @z == 0
  var pieces = Set<Int>()
  if is_ground {
    for piece in 0..screen.boxes.size { _ = pieces.add(piece) }
  } else {
    for zone in footholds {
      pieces.extend(screen.overlapping(@character.sweep(zone, @z).outline()))
    }
  }

  var nearby = Surroundings { footholds: if is_ground { none } else { copy footholds } }
  for piece in pieces {
    hiding = @character.in_front_of(screen.boxes[piece], @z)
    hidden = @character.behind(screen.boxes[piece], @z)
    if hiding is some(zone) { nearby.behind.push(Overlap { piece, zone }) }
    if hidden is some(zone) { nearby.in_front.push(Overlap { piece, zone }) }
    if hiding is some(first) and hidden is some(second) and first.meet(second) is some(inside) {
      nearby.obstacles.push(inside)
    }
  }

  nearby
}

// A zone that includes every position where something hides the character.
fn Surroundings.extent(self) -> Zone? {
  var extent = try @in_front.first()?.zone
  for overlap in @in_front { extent = extent.join(overlap.zone) }
  extent
}

// Keeps what matters in a smaller zone. Returns none if the character plainly needs no cuts there.
fn Surroundings.within(self, zone: Zone) -> Surroundings? {
  if @obstacles.any(obstacle => obstacle.includes(zone)) { return none }

  var footholds: List<Zone>? = none
  if @footholds is some(all) and not all.any(foothold => foothold.includes(zone)) {
    touching = all.filter(foothold => foothold.overlaps(zone))
    if touching.is_empty() { return none }
    footholds = touching
  }

  // A piece only hides earlier ones, so a cycle has to run from a later piece that's behind the
  // character to an earlier one that's in front of it.
  var behind = @behind.filter(overlap => overlap.zone.overlaps(zone))
  var in_front = @in_front.filter(overlap => overlap.zone.overlaps(zone))
  latest = try behind.map(overlap => overlap.piece).max()
  earliest = try in_front.map(overlap => overlap.piece).min()
  if latest <= earliest { return none }

  behind.retain(overlap => overlap.piece > earliest)
  in_front.retain(overlap => overlap.piece < latest)
  obstacles = @obstacles.filter(obstacle => obstacle.overlaps(zone))
  Surroundings { footholds, obstacles, behind, in_front }
}

fn Surroundings.zones(self) -> List<Zone> {
  var zones = (@behind + @in_front).map(overlap => overlap.zone) + @obstacles
  if @footholds is some(footholds) { zones.extend(footholds) }
  zones
}

// Splits the zone until all its positions are alike, and then lets one of them stand for the rest.
fn Level.search(self, zone: Zone, around: Surroundings, edit places: Places) {
  nearby = around.within(zone) else return
  var halves = zone.split_by(nearby.zones())
  if halves is none {
    caught = @pieces_in_cycles(nearby)
    if caught.is_empty() { return }

    // New pieces have new outlines, which may tell the zone's positions apart after all.
    (cuts, new_boxes) = @cut_around(zone, caught)
    halves = zone.split_by(new_boxes.flat_map(box => @overlap_zones(box)))
    if halves is none {
      add_place(edit places.get_or_insert(cuts, []), Place { z: @z, zone })
    }
  }

  if halves is some((first, second)) {
    @search(first, nearby, edit places)
    @search(second, nearby, edit places)
  }
}

// The search splits zones for all sorts of reasons, so this joins them up again where it can.
fn add_place(edit places: List<Place>, place: Place) {
  for at, other in reverse places {
    if other.z == place.z and other.zone.merged_with(place.zone) is some(zone) {
      _ = places.remove(at)
      return add_place(edit places, Place { z: place.z, zone })
    }
  }

  places.push(place)
}

fn Level.overlap_zones(self, box: Cuboid) -> List<Zone> {
  [@character.in_front_of(box, @z), @character.behind(box, @z)].filter_map(zone => zone)
}

// The pieces that are on a chain from one that the character hides to one that hides it, in order.
fn Level.pieces_in_cycles(self, nearby: Surroundings) -> List<Int> {
  in_front = Set.of(nearby.in_front.map(overlap => overlap.piece))
  earliest = in_front.keys().min() else return []
  reached = graph.reachable(
    nearby.behind.map(overlap => overlap.piece),
    piece => @hides[piece].filter(hidden => hidden >= earliest),
  )

  var caught = Set<Int>()
  for piece in reached.keys().sorted() {
    if in_front.has(piece) or @hides[piece].any(hidden => caught.has(hidden)) {
      _ = caught.add(piece)
    }
  }

  caught.keys()
}

// Returns the cuts that a character at the zone's corner needs, and the boxes that they leave. A
// cut can't bring a piece into a cycle, so the rest of the scene needn't be looked at.
fn Level.cut_around(self, zone: Zone, caught: [Int]) -> (List<FurtherCut>, List<Cuboid>) {
  pieces = caught.map(piece => @drawing.parts.pieces[piece])
  (x, y) = zone.corner()
  boxes = pieces.map(piece => piece.box) + [@character.at(x, y, @z)]
  local = order.arrange(boxes, uncut: pieces.size) catch Collision(_) {
    panic("no place is inside a piece")
  }

  cuts = local.parts.cuts.sorted_by(cut => cut.piece.object).map(cut => FurtherCut {
    piece: Piece { object: pieces[cut.piece.object].object, box: cut.piece.box },
    plane: cut.plane,
  })

  (cuts, local.parts.pieces.filter(piece => piece.object < pieces.size).map(piece => piece.box))
}
