test "comments, blank lines, tabs, CR LF and a byte-order mark are allowed" {
  expect parse("\u{FEFF}# a town\r\n\r\nwell\t4 -7 0  1 2 3 # dry\r\ncafé 0 0 0 1 1 1") == [
    Object { name: "well", box: Cuboid(4, -7, 0, 1, 2, 3), line_number: 3 },
    Object { name: "café", box: Cuboid(0, 0, 0, 1, 1, 1), line_number: 4 },
  ]
}

expect parse("").is_empty()

// A page break on a line of its own, or a CR that was added twice, can't hide anything.
expect parse("\u{C}\n# a town\r\r\nwell 0 0 0 1 1 1\r").map(object => object.line_number) == [3]

test "only an eighth word of `whole` marks an object" {
  (line, name, is_marked) = each(
    ("rail 0 0 4  1 3 1  whole  # it swings", "rail", true),
    ("rail 0 0 4 1 3 1\twhole#\r\n", "rail", true),
    ("rail 0 0 4 1 3 1  # whole", "rail", false),
    ("whole 0 0 4 1 3 1", "whole", false),
    ("whole 0 0 4 1 3 1 whole", "whole", true),
  )

  expect parse(line) == [Object { name, box: Cuboid(0, 0, 4, 1, 3, 1), line_number: 1, is_marked }]
}

test "a bad line is refused, with its number" {
  (line, problem) = each(
    ("b 0 0 0 1 1", "expected NAME X Y Z WIDTH DEPTH HEIGHT [whole]"),
    ("b 0 0 0 1 1 1 1", "expected NAME X Y Z WIDTH DEPTH HEIGHT [whole]"),
    ("b 0 0 0 1 1 1 Whole", "expected NAME X Y Z WIDTH DEPTH HEIGHT [whole]"),
    ("b 0 0 0 1 1 1 whole whole", "expected NAME X Y Z WIDTH DEPTH HEIGHT [whole]"),
    ("b 0 0 0 1 1 1 1 whole", "expected NAME X Y Z WIDTH DEPTH HEIGHT [whole]"),
    ("b 0 0 0 1 1 whole", "the height must be a whole number from 1 to 10^15"),
    ("b 0.5 0 0 1 1 1", "x must be a whole number from -10^15 to 10^15"),
    ("b 0 -1000000000000001 0 1 1 1", "y must be a whole number from -10^15 to 10^15"),
    ("b 0 0 99999999999999999999 1 1 1", "z must be a whole number from -10^15 to 10^15"),
    ("b 0 0 0 0 1 1", "the width must be a whole number from 1 to 10^15"),
    ("b 0 0 0 1 -1 1", "the depth must be a whole number from 1 to 10^15"),
    ("b 0 0 0 1 1 1000000000000001", "the height must be a whole number from 1 to 10^15"),
    ("b\u{1B}[2J 0 0 0 1 1 1", "the name has a character that can't be printed"),
    ("\u{A0}b 0 0 0 1 1 1", "the name begins or ends with an invisible character"),
    ("a 5 5 5 1 1 1", "a is already the name on line 1"),
  )

  expect parse("a 0 0 0 1 1 1\n{line}\n") fails BadLine { line_number: 2, problem }
}

test "of several mistakes on a line, the one that's listed first in the notes is reported" {
  (line, problem) = each(
    ("\u{1B} ?\r0 0 1 1", "a line must end with LF or CR LF"),
    ("\u{1B} ? 0 0 1 1", "expected NAME X Y Z WIDTH DEPTH HEIGHT [whole]"),
    ("\u{1B} ? 0 0 1 1 1", "the name has a character that can't be printed"),
    ("\u{A0}\u{1B} ? 0 0 1 1 1", "the name has a character that can't be printed"),
    ("\u{A0}b ? 0 0 1 1 1", "the name begins or ends with an invisible character"),
    ("b ? ? ? ? ? ?", "x must be a whole number from -10^15 to 10^15"),
    ("b 0 ? ? ? ? ?", "y must be a whole number from -10^15 to 10^15"),
    ("b 0 0 ? ? ? ?", "z must be a whole number from -10^15 to 10^15"),
    ("b 0 0 0 ? ? ?", "the width must be a whole number from 1 to 10^15"),
    ("b 0 0 0 1 ? ?", "the depth must be a whole number from 1 to 10^15"),
  )

  expect parse(line) fails BadLine { line_number: 1, problem }
}

expect parse([0xFF]) fails BadLine { line_number: 1, problem: "this isn't UTF-8 text" }

test "any box in range reads back" (
  x: Coordinate,
  y: Coordinate,
  z: Coordinate,
  width: Length,
  depth: Length,
  height: Length,
) {
  expect parse("a {x} {y} {z} {width} {depth} {height}")[0].box
    == Cuboid(x, y, z, width, depth, height)
}

// All that Unicode counts as the end of a line. An editor may show any of them as one.
table LineEnd         | text: Str {
  lf                  | "\n"
  cr_lf               | "\r\n"
  cr                  | "\r"
  vertical_tab        | "\u{B}"
  form_feed           | "\u{C}"
  next_line           | "\u{85}"
  line_separator      | "\u{2028}"
  paragraph_separator | "\u{2029}"
}

data WrittenLine { has_object: Bool, has_comment: Bool, end: LineEnd }

test "whatever ends the lines, every object is read or the scene is refused" (
  lines: List<WrittenLine>,
) {
  var input = "", objects = List<Object>()
  for at, line in lines {
    if line.has_object {
      input.add("box-{at} {at} 0 0 1 1 1")
      objects.push(Object { name: "box-{at}", box: Cuboid(at, 0, 0, 1, 1, 1), line_number: at + 1 })
    }

    if line.has_comment or not line.has_object { input.add("# a note") }
    input.add(line.end.text)
  }

  input.add("# the end")
  if lines.find_where(line => line.end is not :lf | :cr_lf) is some(at) {
    expect parse(input) fails BadLine {
      line_number: at + 1,
      problem: "a line must end with LF or CR LF",
    }
  } else {
    expect parse(input) == objects
  }
}

test "nothing blank sticks to a name: it's left out, or the line is refused" {
  chars = List.filled_by(0x10000, code => Char.of(u32(code))).filter_map(char => char)
  blanks = chars.map(char => "{char}").filter(text => text.is_blank())
  expect blanks.size > 25
  for blank in blanks {
    for word in ["{blank}well", "well{blank}", "{blank}{blank}well", " {blank}well", blank] {
      objects = parse("hut 5 0 0 1 1 1\n{word} 0 0 0 1 1 1") catch BadLine(_) { continue }
      expect objects.map(object => object.name) == ["hut", "well"]
    }
  }
}

test "a name can have a no-break space or a joiner inside it" {
  name = each("old\u{A0}well", "👩\u{200D}🌾", "کتاب\u{200C}خانه")
  expect parse("{name} 0 0 0 1 1 1")[0].name == name
}

data SceneFile { has_byte_order_mark: Bool, has_heading: Bool }

test "files that are joined have the objects of each" (files: List<SceneFile>) {
  var input = ""
  for at, file in files {
    if file.has_byte_order_mark { input.add("\u{FEFF}") }
    if file.has_heading { input.add("# district {at}\r\n") }
    input.add("box-{at} {at} 0 0 1 1 1\r\n")
  }

  expect parse(input).map(object => (object.name, object.box))
    == List.filled_by(files.size, at => ("box-{at}", Cuboid(at, 0, 0, 1, 1, 1)))
}
