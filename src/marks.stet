// Which of the boxes that are being sorted have to stay whole.
import ./faces { Faces, is_a_face, is_among }
import ./geometry { Cuboid, Plane }

pub type Role =
  | plain
  // Its object is marked, and is at this position in the scene. It's cut only if nothing else would
  // do, and then the scene is refused.
  | marked(object: Int)
  // The character, which is never cut, and whose faces are never cut along.
  | figure

pub data Marks {
  // By position among the boxes. One that isn't here is plain.
  roles: Map<Int, Role> = Map(),
  // Sparing a marked box may take a cut along any face in the scene. With no marks, none is needed.
  faces: Faces = Faces([]),
}

// `marked` has positions in `objects`.
pub fn Marks.new(objects: [Cuboid], marked: [Int]) -> Marks {
  claim every plane: Plane {
    if is_among(plane, result.faces) { is_a_face(plane, objects) }
  }

  if marked.is_empty() { return Marks {} }
  Marks { roles: Map.of(marked, object => (object, Role.marked(object))), faces: Faces(objects) }
}

pub fn Marks.role_of(self, id: Int) -> Role { @roles.get(id) else :plain }

// The marks for a few pieces and then a figure, in units that are `scale` times finer. `objects`
// has the object of each piece.
pub fn Marks.around(self, objects: [Int], scale: Int) -> Marks {
  var roles = Map.of_pairs([(objects.size, Role.figure)])
  for id, object in objects {
    if @roles.get(object) is some(role) { roles[id] = role }
  }

  Marks { roles, faces: @faces.scaled(scale) }
}
