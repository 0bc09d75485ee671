import ./model { person, rail_and_post }
import ./walking

test "a close-up is in whole units, and goes by the scene's objects" {
  (rail, post) =
    (Piece { object: 7, box: rail_and_post[0] }, Piece { object: 4, box: rail_and_post[1] })
  place = walking.find_places(order.arrange(rail_and_post), person).values()[0][0]
  pieces = [rail, post]
  close_up = CloseUp(pieces, person, place, CutRules {})
  plane = Plane { axis: :y, at: 1 }
  figure = Figure(person, 4, 3, 0, 3)
  expect close_up.further_cuts() == [FurtherCut { piece: rail, plane }]
  expect close_up.character_cuts()
    == [CharacterCut { piece: rail, plane, character: person, figure, chain: [4, 7] }]
  expect close_up.boxes() == [Cuboid(1, 0, 2, 1, 1, 1), post.box, Cuboid(1, 1, 2, 1, 3, 1)]
}
