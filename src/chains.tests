import random
import ./model { person }
import ./order
import ./screen { Screen }

// Two districts, each with a wall on its right. In each street, a fence runs up to the wall.
fn walled_town(streets: Int) -> List<Cuboid> {
  (width, depth) = (8 * streets, 8 * streets)
  var boxes = List<Cuboid>()
  for left in [0, width + 1] {
    boxes.push(Cuboid(left + width, 0, 0, 1, depth, 5))
    for y in 0..depth by 8 {
      boxes.push(Cuboid(left + 2, y + 6, 0, width - 2, 1, 1))
      for x in left..left + width by 8 { boxes.push(Cuboid(x, y, 0, 4, 4, 6)) }
    }
  }

  boxes
}

test "no chain is ruled out, whichever pieces are long" (seed: u64) {
  screen = order.arrange(model.jumble(seed, 8, 60).map(box => model.scaled(box, 5))).screen
  chains = Chains(Hiding(screen), person)
  hides = chains.hiding.hides
  for near in 0..hides.size {
    for far in graph.reachable([near], piece => copy hides[piece]) {
      expect chains.may_lead_to(near, far)
    }
  }
}

// A fence hides the whole street, so a search that meets it goes back from the ends.
fn street(edit rng: random.Rng) -> List<Cuboid> {
  var boxes = List<Cuboid>(), x = 0
  for _ in 0..120 {
    (width, depth) = (1 + rng.below(4), 1 + rng.below(4))
    boxes.push(Cuboid(x, 4 - depth, 0, width, depth, 1 + rng.below(6)))
    if rng.below(4) == 0 { boxes.push(Cuboid(x, 5, 0, 1, 1, 1 + rng.below(6))) }
    x += width + rng.below(3)
  }

  boxes + [Cuboid(0, 4, 0, x, 1, 2)]
}

test "the pieces between are those that a start leads to and that lead to an end" (seed: u64) {
  var rng = random.new(seed)
  for boxes in [street(edit rng), model.jumble(seed, 8, 60)] {
    screen = order.arrange(boxes).screen
    chains = Chains(Hiding(screen), person)
    plain = graph.Graph.of_lists(chains.hiding.hides)
    turns = List.filled_by(screen.boxes.size, turn => turn)
    for _ in 0..10 {
      starts = List.filled_by(rng.below(5), _ => rng.below(turns.size))
      ends = List.filled_by(rng.below(3), _ => rng.below(turns.size))
      (reached, leads) = (plain.reached(starts), plain.reversed().reached(ends))
      expect chains.between(starts, ends) == turns.filter(turn => reached[turn] and leads[turn])
    }
  }
}

test "a search through a fence only takes in the houses near its end" {
  // They're in threes, and none hides a house of another three.
  houses = List.filled_by(1000, at => Cuboid(4 * at + at / 3 * 9, 0, 0, 4, 4, 6))
  screen = Screen(houses + [Cuboid(0, 4, 0, 7000, 1, 2)])
  expect Chains(Hiding(screen), person).reached_from([1000], [300]) == [300, 301, 302, 1000]
}

test "no house is taken to lead to the fence in front of it, even in a walled town" {
  screen = order.arrange(walled_town(12)).screen
  chains = Chains(Hiding(screen), person)
  var drawn_later = 0
  for fence, box in screen.boxes {
    if box.z.size() > 1 { continue }
    for house, other in screen.boxes {
      if other.y.high + 2 == box.y.low and other.x.overlaps(box.x) {
        expect not chains.may_lead_to(house, fence)
        drawn_later += Int(house > fence)
      }
    }
  }

  expect drawn_later > 100
}

test "planks that a huge character makes neighbors of each other have few prerequisites" {
  screen = order.arrange(List.filled_by(200, x => Cuboid(x, 0, 0, 1, 1_000_000, 1))).screen
  giant = Character { width: 1000, depth: 1000, height: 1000 }
  expect prerequisites_of(Hiding(screen), giant).targets.size <= (neighbors_per_piece + 1) * 200
}
