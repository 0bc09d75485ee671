import random
import ./model { person }

test "a figure agrees with the same boxes on a finer grid" (seed: u64) {
  var rng = random.new(seed)
  character = Character { width: 2, depth: 1, height: 3 }
  screen = Screen(model.jumble(seed, 7, 30))
  fine = screen.boxes.map(box => model.scaled(box, 4))
  for _ in 0..100 {
    (x, y, z) = (rng.below(48) - 16, rng.below(48) - 16, rng.below(10) - 2)
    (figure, body) = (Figure(character, x, y, z, 4), model.body_in_quarters(character, x, y, z))
    expect figure.can_stand(screen) == model.can_stand(body, fine)
    for id, box in screen.boxes {
      expect figure.hides(box) == body.hides(fine[id])
      expect figure.is_hidden_by(box) == fine[id].hides(body)
      expect figure.shares_space_with(box) == body.shares_space_with(fine[id])
    }
  }
}

test "it can stand on a sliver of a box, but not on its edge alone" {
  screen = Screen([Cuboid(0, 0, 0, 1, 1, 1)])
  expect Figure(person, each(-999, 999), each(-999, 999), 1, 1000).can_stand(screen)
  expect not Figure(person, each(-1000, 1000), 0, 1, 1000).can_stand(screen)
}
