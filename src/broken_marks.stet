// Refuses a scene whose marks can't all be kept. The search cuts a marked object if nothing else
// would give a right order, so this is where such a cut is stopped from reaching an answer.
import ./character { Character }
import ./dissection { CharacterCut, Cut }
import ./place { Place, Places }
import ./report { ReportedPlace }
import ./scene { Object }

pub data BrokenMark { line_number: Int, name: Text, reason: Reason }

pub type Reason =
  // Each object hides the next, and the last hides the first.
  | cycle(List<Text>)
  // The character hides the first object, each hides the next, and the last hides the character.
  | chain(Character, List<Text>)
  // The character needs the object cut when it stands there.
  | place(Character, ReportedPlace)

pub fn check_cuts(objects: [Object], cuts: [Cut]) {
  claim succeeds == every cut in cuts { is_plain(cut.piece.object, objects) }
  claim if fails BrokenMark(broken) { is_about_a_mark(broken, objects) }

  cut = first_marked(objects, cuts, it => it.piece.object) else return
  fail BrokenMark(objects[cut.piece.object], :cycle(report.names(objects, cut.cycle)))
}

pub fn check_character_cuts(objects: [Object], cuts: [CharacterCut]) {
  claim succeeds == every cut in cuts { is_plain(cut.piece.object, objects) }
  claim if fails BrokenMark(broken) { is_about_a_mark(broken, objects) }

  cut = first_marked(objects, cuts, it => it.piece.object) else return
  fail BrokenMark(
    objects[cut.piece.object],
    :chain(cut.character, report.names(objects, cut.chain)),
  )
}

pub fn check_further_cuts(objects: [Object], character: Character, places: Places) {
  claim succeeds == every cuts, _ in places {
    every cut in cuts { is_plain(cut.piece.object, objects) }
  }

  claim if fails BrokenMark(broken) { is_about_a_mark(broken, objects) }

  var needs = List<(Int, Place)>()
  for cuts, alike in places {
    if first_marked(objects, cuts, it => it.piece.object) is some(cut) {
      needs.push((cut.piece.object, alike[0]))
    }
  }

  (object, place) = needs.min_by(it => it.0) else return
  fail BrokenMark(objects[object], :place(character, ReportedPlace(place)))
}

// Of the cuts that divide a marked object, the one whose object is first in the scene.
fn first_marked<T: Copy>(objects: [Object], cuts: [T], object_of: fn(T) -> Int) -> T? {
  cuts.filter(cut => objects[object_of(cut)].is_marked).min_by(object_of)
}

fn BrokenMark.new(object: Object, take reason: Reason) -> BrokenMark {
  BrokenMark { line_number: object.line_number, name: object.name, reason }
}

pub spec fn is_about_a_mark(broken: BrokenMark, objects: [Object]) -> Bool {
  any object in objects {
    object.is_marked and object.line_number == broken.line_number and object.name == broken.name
  }
}

spec fn is_plain(object: Int, objects: [Object]) -> Bool {
  0 <= object < objects.size and not objects[object].is_marked
}
