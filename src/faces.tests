import ./model

test "the first face from a plane is the one that stepping along the axis meets" (seed: u64) {
  boxes = model.jumble(seed, 12, 3)
  for scale in [1, 3] {
    faces = Faces(boxes).scaled(scale)
    for axis in Axis.all {
      planes = List
        .filled_by(40, step => Plane { axis, at: step - 15 })
        .filter(plane => model.is_a_face(plane, boxes))
        .map(plane => Plane { axis, at: scale * plane.at })
      for at in -40..70 {
        expect faces.first_from(Plane { axis, at }) == planes.first_where(it => it.at >= at)
      }
    }
  }
}

expect Faces([]).first_from(Plane { axis: :x, at: 0 }) is none
