// Reads a scene, which has a line such as `well 4 7 0 2 2 3` for each object.
import ./collision { Collision }
import ./geometry { Cuboid }

// A box's far corner is then exact even in a game that keeps its numbers as doubles, and no sum in
// this program can overflow.
pub const max_number = 1_000_000_000_000_000

// An editor may start a new line at any of these, so a comment would seem to end there.
const other_line_breaks: List<Text> = ["\r", "\u{B}", "\u{C}", "\u{85}", "\u{2028}", "\u{2029}"]

pub type Coordinate = Int where -max_number <= it <= max_number
pub type Length = Int where 1 <= it <= max_number

// An object is marked if its line ends with `whole`, and then it mustn't be cut.
pub data Object { name: Text, box: Cuboid, line_number: Int, is_marked: Bool = false }

pub data BadLine { line_number: Int, problem: Text }

// If every line can be read, it's left to the sorting to notice objects that share space.
pub fn parse(input: [u8]) -> List<Object> {
  claim if succeeds { have_different_names(result) }
  claim if succeeds { are_written_in(lines_of(input), result) }

  var objects = List<Object>()
  read_objects(input, edit objects) catch bad {
    earlier = collision.find_first(objects.map(object => object.box)) else fail bad
    fail shared_space(objects, earlier)
  }

  objects
}

// The later of the two objects is the one at fault.
pub fn shared_space(objects: [Object], pair: Collision) -> BadLine {
  (first, second) = (objects[pair.first], objects[pair.second])
  BadLine {
    line_number: second.line_number,
    problem: "{second.name} shares space with {first.name} on line {first.line_number}",
  }
}

// If this fails, it has added the objects that are above the bad line.
fn read_objects(input: [u8], edit objects: List<Object>) {
  proved require objects.is_empty()
  claim have_different_names(objects)
  claim if succeeds { are_written_in(lines_of(input), objects) }

  var line_of = Map<Text, Int>(), line_number = 0
  for line in input.split('\n') {
    invariant every object in objects { line_of.has(object.name) }

    invariant _rest.remaining() == lines_of(input)[line_number..]
    invariant are_written_in(lines_of(input)[..line_number], objects)

    line_number += 1
    if other_line_breaks.any(it => line.trim().contains(it)) {
      fail BadLine { line_number, problem: "a line must end with LF or CR LF" }
    }

    // Files that were joined may each begin with a byte-order mark.
    stripped = line.strip_prefix("\u{FEFF}") else line
    object = parse_line(stripped.cut('#').0, line_number) else continue
    if line_of.get(object.name) is some(earlier) {
      fail BadLine { line_number, problem: "{object.name} is already the name on line {earlier}" }
    }

    line_of[object.name] = line_number
    objects.push(object)
  }
}

// Returns none for a blank line.
fn parse_line(line: [u8], line_number: Int) -> Object? {
  claim if succeeds { (result is none) == is_blank(line) }
  claim if succeeds and result is some(object) {
    object.line_number == line_number and spells(line.word_list(), object)
  }

  text = line.utf8() else fail BadLine { line_number, problem: "this isn't UTF-8 text" }
  if text.is_blank() { return none }

  words = text.words().list()
  is_marked = words.size == 8 and words[7] == "whole"
  [name, x, y, z, width, depth, height] = words[..words.size - Int(is_marked)]
    else fail BadLine { line_number, problem: "expected NAME X Y Z WIDTH DEPTH HEIGHT [whole]" }
  check_name(name, line_number)

  box = Cuboid(
    coordinate("x", x, line_number),
    coordinate("y", y, line_number),
    coordinate("z", z, line_number),
    length("the width", width, line_number),
    length("the depth", depth, line_number),
    length("the height", height, line_number),
  )

  Object { name, box, line_number, is_marked }
}

fn check_name(name: Str, line_number: Int) {
  chars = name.char_list()
  if chars.any(char => char.is_unsafe_to_print()) {
    fail BadLine { line_number, problem: "the name has a character that can't be printed" }
  }

  // Inside a name these do no harm, and Persian words and emoji need the zero-width ones.
  if [chars[0], chars[chars.size - 1]].any(char => "{char}".is_blank()) {
    fail BadLine { line_number, problem: "the name begins or ends with an invisible character" }
  }
}

fn coordinate(label: Str, word: Str, line_number: Int) -> Coordinate {
  if word.to_int() is some(number) and Coordinate.of(number) is some(value) { return value }
  fail BadLine { line_number, problem: "{label} must be a whole number from -10^15 to 10^15" }
}

fn length(label: Str, word: Str, line_number: Int) -> Length {
  parse_length(word)
    else fail BadLine { line_number, problem: "{label} must be a whole number from 1 to 10^15" }
}

pub fn parse_length(word: Str) -> Length? { Length.of(try word.to_int()) }

pub spec fn have_different_names(objects: [Object]) -> Bool {
  every later in 0..objects.size {
    every earlier in 0..later { objects[earlier].name != objects[later].name }
  }
}

pub spec fn lines_of(input: [u8]) -> [[u8]] { input.parts('\n') }

// What a line says, which is all but a byte-order mark and a comment.
spec fn content(line: [u8]) -> [u8] { (line.strip_prefix("\u{FEFF}") else line).cut('#').0 }

// There's an object for each line that has more than a comment, in order, and there are no others.
pub spec fn are_written_in(lines: [[u8]], objects: [Object]) -> Bool {
  (every at, object in objects {
    1 <= object.line_number <= lines.size
      and spells(content(lines[object.line_number - 1]).word_list(), object)
      and (at == 0 or objects[at - 1].line_number < object.line_number)
  })
    and every at, line in lines {
      is_blank(content(line)) or any object in objects { object.line_number == at + 1 }
    }
}

spec fn is_blank(line: [u8]) -> Bool {
  every char in utf8_chars(line) { is_blank_char(char) }
}

// The words are the object's name, its lowest corner, its size and its mark, if it has one.
spec fn spells(words: [[u8]], object: Object) -> Bool {
  box = object.box
  (if object.is_marked { words.size == 8 and words[7] == "whole".bytes } else { words.size == 7 })
    and words[0] == object.name.bytes
    and parsed_int(words[1]) == box.x.low
    and parsed_int(words[2]) == box.y.low
    and parsed_int(words[3]) == box.z.low
    and parsed_int(words[4]) == box.x.high - box.x.low
    and parsed_int(words[5]) == box.y.high - box.y.low
    and parsed_int(words[6]) == box.z.high - box.z.low
}
