// What's reported for a mistake in the scene or the options, and which of several comes first.
import random
import server/scenarios
import /src/main { pinwheel, refused, run }
import /src/scene { BadLine }

with scenarios

test "each failure has its message and exit code, and prints no order" {
  expect run("", "\nwell 1 2 3\n")
    == refused("line 2: expected NAME X Y Z WIDTH DEPTH HEIGHT [whole]")

  expect run("", "{pinwheel}\nbird 1 0 2 1 1 1")
    == refused("line 5: bird shares space with post on line 2")

  expect run("x") == refused("\"x\": no such file or folder", exit_code: 2)
  expect run("--nonsense").exit_code == 2
}

test "any other eighth word, or a ninth, is the wrong number of words" {
  (input, line_number) = each(
    ("well 0 0 0 2 2 1 whole\nmill 5 0 0 3 3 6 Whole\n", 2),
    ("well 0 0 0 2 2 1 whole whole\n", 1),
  )

  expect run("", input)
    == refused("line {line_number}: expected NAME X Y Z WIDTH DEPTH HEIGHT [whole]")
}

test "a name is taken even if it's repeated after a byte-order mark, as in two joined files" {
  expect run("", "\u{FEFF}well 0 0 0 1 1 1\n\u{FEFF}well 5 0 0 1 1 1\n")
    == refused("line 2: well is already the name on line 1")
}

test "a scene whose lines end with CR alone isn't taken for one long comment" {
  expect run("", "# a pinwheel\n{pinwheel}".replace("\n", "\r"))
    == refused("line 1: a line must end with LF or CR LF")
}

test "a wrong option comes before a mistake in the scene, and that before the position" {
  input = "a 0 0 0 1 1 1\nb 0 0 0 1 1 1\n"
  expect run("--walkable --at 0,0,0", input) == refused("line 2: b shares space with a on line 1")

  expect run("--at 0,0,0", input) == refused("--at needs --walkable (see --help)", exit_code: 2)

  malformed = run("--walkable --at 0,0,0.5", input)
  expect malformed.exit_code == 2 and malformed.stdout == ""
  expect malformed.stderr.starts_with("isosort: --at must be X,Y,Z")
}

test "the first line that's wrong is reported, whatever is wrong further down" {
  (input, message) = each(
    (
      "a 0 0 0 2 2 2\nb 9 9 9 1 1 1\nc 9 9 9 1 1 1\nd 0 0 0 1 1 1",
      "line 3: c shares space with b on line 2",
    ),
    (
      "a 0 0 0 2 2 2\nb 9 9 9 1 1 1\nc 9 9 9 1 1 1\nd 0 0 0 1 1 1\nnonsense\n",
      "line 3: c shares space with b on line 2",
    ),
    ("a 0 0 0 1 1 1\nb 0 0 0 1 1 1\nc 1 2", "line 2: b shares space with a on line 1"),
    ("a 0 0 0 1 1 1\nb 0 0 0 1 1 1\na 5 5 5 1 1 1", "line 2: b shares space with a on line 1"),
    (
      "a 0 0 0 1 1 1\nc 1 2\nb 0 0 0 1 1 1",
      "line 2: expected NAME X Y Z WIDTH DEPTH HEIGHT [whole]",
    ),
    ("a 0 0 0 1 1 1\na 0 0 0 1 1 1", "line 2: a is already the name on line 1"),
    ("a 0 0 0 1 1 1\na 0 ? 0 0 1 1", "line 2: y must be a whole number from -10^15 to 10^15"),
    ("a 1 0 0 1 1 1\nb 0 0 0 1 1 1\nc 0 0 0 2 1 1", "line 3: c shares space with a on line 1"),
  )

  expect run("", input) == refused(message)
}

// A line of a scene whose objects are all in one row of cells.
type Line = blank | unreadable | object(name: Int, x: Int, width: Int)

fn random_line(edit rng: random.Rng) -> Line {
  match rng.below(20) {
    0 => :unreadable
    1 | 2 => :blank
    else => :object(rng.below(200), rng.below(80), 1 + rng.below(5))
  }
}

// Reads from the top, and compares each line with every line above it.
fn first_mistake(lines: [Line]) -> BadLine? {
  for at, line in lines {
    line_number = at + 1
    if line is :unreadable {
      return BadLine { line_number, problem: "expected NAME X Y Z WIDTH DEPTH HEIGHT [whole]" }
    }

    :object(name, x, width) = line else continue
    if lines[..at].find_where(it => it is :object(other, _, _) and other == name) is some(above) {
      return BadLine { line_number, problem: "{name} is already the name on line {above + 1}" }
    }

    for above in 0..at {
      :object(other, other_x, other_width) = lines[above] else continue
      if x < other_x + other_width and other_x < x + width {
        problem = "{name} shares space with {other} on line {above + 1}"
        return BadLine { line_number, problem }
      }
    }
  }

  none
}

test "a scene is refused just when it has a mistake, and for the first from the top" (seed: u64) {
  var rng = random.new(seed)
  lines = List.filled_by(rng.below(30), _ => random_line(edit rng))
  input = lines
    .map(line => match line {
      :blank => "# nothing"
      :unreadable => "nonsense"
      :object(name, x, width) => "{name} {x} 0 0 {width} 1 1"
    })
    .join("\n")

  if first_mistake(lines) is some(mistake) {
    expect run("", input) == refused("line {mistake.line_number}: {mistake.problem}")
  } else {
    expect run("", input).exit_code == 0
  }
}
