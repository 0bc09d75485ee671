// The planes where a scene's objects have faces, which are the only ones that a cut may follow.
import ./geometry { Axis, Cuboid, Plane, has_face }

pub type Faces {
  // Sorted by axis, and then along it.
  planes: Frozen<List<Plane>>,
  // They're looked up in units that are this many times finer.
  scale: Int = 1,
}

pub fn Faces.new(objects: [Cuboid]) -> Faces {
  claim every plane: Plane {
    if is_among(plane, result) { is_a_face(plane, objects) }
  }

  Faces { planes: Frozen.of(faces_of(objects).keys().sorted_by(sort_key)) }
}

// The same faces, in units that are `factor` times finer.
pub fn Faces.scaled(self, factor: Int) -> Faces { Faces { ..self, scale: @scale * factor } }

// The first face that's at the plane, or parallel to it on the viewer's side.
pub fn Faces.first_from(self, from: Plane) -> Plane? {
  claim if result is some(plane) { is_among(plane, self) }

  at = @planes.value.partition_point(it => sort_key(in_units(it, @scale)) < sort_key(from))
  plane = try @planes.value.get(at)
  if plane.axis == from.axis { in_units(plane, @scale) } else { none }
}

pub fn faces_of(objects: [Cuboid]) -> Set<Plane> {
  claim every plane in result { is_a_face(plane, objects) }

  var faces = Set<Plane>()
  for object in objects {
    for axis in Axis.all {
      _ = faces.add(Plane { axis, at: object.along(axis).low })
      _ = faces.add(Plane { axis, at: object.along(axis).high })
    }
  }

  faces
}

fn sort_key(plane: Plane) -> (Int, Int) { (Int(plane.axis), plane.at) }

fn in_units(plane: Plane, scale: Int) -> Plane { Plane { ..plane, at: plane.at * scale } }

pub spec fn is_a_face(plane: Plane, objects: [Cuboid]) -> Bool {
  any object in objects { has_face(object, plane) }
}

pub spec fn is_among(plane: Plane, faces: Faces) -> Bool {
  any it in faces.planes.value { in_units(it, faces.scale) == plane }
}
