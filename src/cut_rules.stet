// What limits the cuts while boxes are being sorted: the role of each box, and the scene's faces.
import ./faces { Faces, is_a_face, is_among }
import ./geometry { Cuboid, Plane }

// Whether a box may be cut, and cut along.
pub type Role =
  | plain
  // Its object is marked, and is at this position in the scene. It's cut only if nothing else would
  // do, and then the scene is refused.
  | marked(object: Int)
  // The character, which is never cut, and whose faces are never cut along.
  | figure

pub data CutRules {
  // By position among the boxes. One that isn't here is plain.
  roles: Map<Int, Role> = Map(),
  // Sparing a marked box may take a cut along any face in the scene. With no marks, none is needed.
  faces: Faces = Faces([]),
}

// `marked` has positions in `objects`.
pub fn CutRules.new(objects: [Cuboid], marked: [Int]) -> CutRules {
  claim every plane: Plane {
    if is_among(plane, result.faces) { is_a_face(plane, objects) }
  }

  if marked.is_empty() { return CutRules {} }
  CutRules { roles: Map.of(marked, object => (object, Role.marked(object))), faces: Faces(objects) }
}

pub fn CutRules.role_of(self, id: Int) -> Role { @roles.get(id) else :plain }

// The rules for a few pieces and then a figure, in units that are `scale` times finer. `objects`
// has the object of each piece.
pub fn CutRules.around(self, objects: [Int], scale: Int) -> CutRules {
  var roles = Map.of_pairs([(objects.size, Role.figure)])
  for id, object in objects {
    if @roles.get(object) is some(role) { roles[id] = role }
  }

  CutRules { roles, faces: @faces.scaled(scale) }
}
