import ./model
import ./order

const person = Character { width: 1, depth: 1, height: 2 }

// Two districts, each with a wall on its right. In each street, a fence runs up to the wall.
fn walled_town(streets: Int) -> List<Cuboid> {
  (width, depth) = (8 * streets, 8 * streets)
  var boxes = List<Cuboid>()
  for left in [0, width + 1] {
    boxes.push(Cuboid(left + width, 0, 0, 1, depth, 5))
    for y in 0..depth by 8 {
      boxes.push(Cuboid(left + 2, y + 6, 0, width - 2, 1, 1))
      for x in left..left + width by 8 { boxes.push(Cuboid(x, y, 0, 4, 4, 6)) }
    }
  }

  boxes
}

test "no chain is ruled out, whichever pieces are long" (seed: u64) {
  screen = order.arrange(model.jumble(seed, 8, 60).map(box => model.scaled(box, 5))).screen
  hides = hidden_by_each(screen)
  chains = Chains(screen, hides, person)
  for near in 0..hides.size {
    for far in graph.reachable([near], piece => copy hides[piece]) {
      expect chains.may_lead_to(near, far)
    }
  }
}

test "no house is taken to lead to the fence in front of it, even in a walled town" {
  screen = order.arrange(walled_town(12)).screen
  hides = hidden_by_each(screen)
  chains = Chains(screen, hides, person)
  var drawn_later = 0
  for fence, box in screen.boxes {
    if box.z.size() > 1 { continue }
    for house, other in screen.boxes {
      if other.y.high + 2 == box.y.low and other.x.overlaps(box.x) {
        expect not chains.may_lead_to(house, fence)
        drawn_later += Int(house > fence)
      }
    }
  }

  expect drawn_later > 100
}

test "planks that a huge character makes neighbors of each other only wait for a few" {
  screen = order.arrange(List.filled_by(200, x => Cuboid(x, 0, 0, 1, 1_000_000, 1))).screen
  giant = Character { width: 1000, depth: 1000, height: 1000 }
  expect waits_for(screen, hidden_by_each(screen), giant).targets.size
    <= (neighbors_per_piece + 1) * 200
}
