// These tests run the real main on a simulated machine.
import random
import tasks
import server/scenarios { CommandResult, run_command, start_command }
import ./model
import ./report { Report }
import ./scene { BadLine }

with scenarios

const pinwheel = "beam 0 1 0 3 1 1\npost 1 0 0 1 1 3\nrail 0 0 1 1 3 1\n"

fn with_tool(scene: fn()) {
  scenarios.run(main, autostart: false, files: [("pinwheel", pinwheel)], scene)
}

// Each run has a new machine, with the pinwheel in a file of that name.
fn run(arguments: Str, input: Str = "") -> CommandResult {
  var ended = CommandResult {}
  with_tool(() => { ended = run_command(arguments, input: input) })
  ended
}

// What a run prints. It has to succeed, with no message.
fn output(arguments: Str, input: Str = "") -> Text {
  ended = run(arguments, input)
  expect (ended.exit_code, ended.stderr) == (0, "")
  ended.stdout
}

// How a run ends if it prints this message and no answer.
fn refused(message: Str, exit_code: Int = 1) -> CommandResult {
  CommandResult { exit_code, stderr: "isosort: {message}\n" }
}

test "a cycle is found and cut, from a file or from standard input" {
  expected = """
    Drawing order, back to front:
      object  x  y  z  width  depth  height
      post    1  0  0      1      1       1  piece 1 of 2
      beam    0  1  0      3      1       1
      rail    0  0  1      1      3       1
      post    1  0  1      1      1       2  piece 2 of 2

    Objects in cycles:
      beam, post, rail

    Cuts:
      post at z=1, because post hides rail hides beam hides post

    Further cuts for a 1x1x2 character:
      rail at y=1
        when it stands at 2<=x<3 -1<y<=0 z=0, where 2<=x-y<3

    """

  expect output("pinwheel") == expected
  expect output("", pinwheel) == expected
  expect output("-", pinwheel) == expected
}

test "JSON has the same answer" {
  expected = [
    `{"order":[`,
    `{"object":"post","box":{"x":1,"y":0,"z":0,"width":1,"depth":1,"height":1},"piece":1,"pieces":2},`,
    `{"object":"beam","box":{"x":0,"y":1,"z":0,"width":3,"depth":1,"height":1},"piece":1,"pieces":1},`,
    `{"object":"rail","box":{"x":0,"y":0,"z":1,"width":1,"depth":3,"height":1},"piece":1,"pieces":1},`,
    `{"object":"post","box":{"x":1,"y":0,"z":1,"width":1,"depth":1,"height":2},"piece":2,"pieces":2}],`,
    `"cycles":[["beam","post","rail"]],`,
    `"cuts":[{"cut":{"object":"post","box":{"x":1,"y":0,"z":0,"width":1,"depth":1,"height":3},`,
    `"is_whole":true,"axis":"z","at":1},"cycle":["post","rail","beam"]}],`,
    `"character":"1x1x2","further_cuts":[{"cuts":[`,
    `{"object":"rail","box":{"x":0,"y":0,"z":1,"width":1,"depth":3,"height":1},`,
    `"is_whole":true,"axis":"y","at":1}],`,
    `"places":[{"x":{"first":2,"last":3,"includes_first":true,"includes_last":false},`,
    `"y":{"first":-1,"last":0,"includes_first":false,"includes_last":true},`,
    `"x_minus_y":{"first":2,"last":3,"includes_first":true,"includes_last":false},"z":0}]}]}`,
    "\n",
  ].join("")

  expect output("pinwheel --format json") == expected
}

test "the picture has three faces for each piece, in order, and then marks the places" {
  svg = output("-f svg", pinwheel.replace("beam", "<b&m>"))
  expect counted_titles_in(svg) == [
    "3 post, piece 1 of 2",
    "3 &lt;b&amp;m&gt;",
    "3 rail",
    "3 post, piece 2 of 2",
    "4 a character here needs cuts: rail at y=1",
  ]
  expect output("-f svg", "").ends_with(">\n</svg>\n")
}

test "a character that XML forbids is replaced in the picture's titles" {
  name = each("hut\u{FFFE}", "hut\u{FFFF}")
  svg = output("-f svg", "{name} 0 0 0 1 1 1")
  expect not svg.contains(name) and svg.count("<title>hut\u{FFFD}</title>") == 3
}

test "the picture of a box is its top and its two near sides, with x running down to the right" {
  svg = output("-f svg", "hut 5 6 7 3 2 1")
  expect svg.contains(`viewBox="0 0 1020 720"`)
  expect points_in(svg) == [
    "10.00,210.00 410.00,10.00 1010.00,310.00 610.00,510.00",
    "10.00,210.00 10.00,410.00 610.00,710.00 610.00,510.00",
    "1010.00,310.00 1010.00,510.00 610.00,710.00 610.00,510.00",
  ]
}

// The lines below a title in the text, with single spaces between their words.
fn lines_under(title: Str, text: Str) -> List<Text> {
  section = text.split_text("\n\n").first_where(it => it.starts_with(title))
    else panic("every section has its title")
  section.lines()[1..].map(line => line.words().list().join(" "))
}

test "every format has the report's pieces, in its order" (seed: u64) {
  var input = ""
  for id, box in model.jumble(seed, 8, 60) {
    input.add("box-{id} {box.x.low} {box.y.low} {box.z.low} ")
    input.add("{box.x.size()} {box.y.size()} {box.z.size()}\n")
  }

  solved = solver.solve(scene.parse(input), Character { width: 1, depth: 1, height: 2 })
  expect json.decode<Report>(output("-f json", input)) == solved

  var rows: List<Text> = ["object x y z width depth height"], titles = List<Text>()
  for piece in solved.order {
    box = piece.box
    row = "{piece.object} {box.x} {box.y} {box.z} {box.width} {box.depth} {box.height}"
    number = "piece {piece.piece} of {piece.pieces}"
    rows.push(if piece.pieces == 1 { row } else { "{row} {number}" })
    titles.grow_by(3, if piece.pieces == 1 { piece.object } else { "{piece.object}, {number}" })
  }

  text = output("", input)
  places = solved.further_cuts.sum(further => further.places.size)
  expect lines_under("Drawing order", text) == rows
  expect lines_under("Objects in cycles", text) == solved.cycles.map(names => names.join(", "))
  expect lines_under("Cuts", text).size == solved.cuts.size
  expect lines_under("Further cuts", text).size == solved.further_cuts.size + places

  painted = titles_in(output("-f svg", input))
  expect painted.size == titles.size + 4 * places and painted[..titles.size] == titles
}

test "an empty scene has nothing to draw" {
  expect output("", "# nothing yet\n")
    == "Drawing order, back to front: none\n\nObjects in cycles: none\n\nCuts: none\n\n"
      + "Further cuts for a 1x1x2 character: none\n"
}

test "the character's size can be set, and a place can have a slanted side" {
  expect output("-c 2x2x8", "beam 0 4 0 12 4 4\nrail 0 0 4 4 12 4\n").ends_with("""
    Further cuts for a 2x2x8 character:
      rail at y=4
        when it stands at 4<=x<8 -2<y<=2 z=0, where 2<=x-y<6

    """)
  expect run("pinwheel --character 1x0x2").exit_code == 2
}

const rail_and_post = "rail 1 0 2 1 4 1\npost 2 0 0 1 1 5\n"

test "a place that's wholly between cells is listed" {
  expected_json = [
    `{"order":[`,
    `{"object":"rail","box":{"x":1,"y":0,"z":2,"width":1,"depth":4,"height":1},"piece":1,"pieces":1},`,
    `{"object":"post","box":{"x":2,"y":0,"z":0,"width":1,"depth":1,"height":5},"piece":1,"pieces":1}],`,
    `"cycles":[],"cuts":[],"character":"1x1x2","further_cuts":[{"cuts":[`,
    `{"object":"rail","box":{"x":1,"y":0,"z":2,"width":1,"depth":4,"height":1},`,
    `"is_whole":true,"axis":"y","at":1}],`,
    `"places":[{"x":{"first":1,"last":2,"includes_first":false,"includes_last":false},`,
    `"y":{"first":1,"last":2,"includes_first":true,"includes_last":false},`,
    `"x_minus_y":{"first":0,"last":1,"includes_first":false,"includes_last":false},"z":0}]}]}`,
    "\n",
  ].join("")

  expect output("", rail_and_post) == """
    Drawing order, back to front:
      object  x  y  z  width  depth  height
      rail    1  0  2      1      4       1
      post    2  0  0      1      1       5

    Objects in cycles: none

    Cuts: none

    Further cuts for a 1x1x2 character:
      rail at y=1
        when it stands at 1<x<2 1<=y<2 z=0, where 0<x-y<1

    """
  expect output("-f json", rail_and_post) == expected_json
  expect output("-c 1x1x3", rail_and_post)
    .ends_with("Cuts: none\n\nFurther cuts for a 1x1x3 character: none\n")
}

test "a place has just the ends and the sides that the scene gives it" {
  (input, cut, place) = each(
    // The character may touch the crate, but not share space with it.
    (rail_and_post + "crate 2 2 0 1 1 1", "rail at y=1", "1<x<2 y=1 z=0"),
    // It can stand on a sliver of the ledge, but not on its edge alone.
    (
      "rail 1 0 12 1 4 1\npost 2 0 10 1 1 5\nledge 2 2 9 1 1 1",
      "rail at y=1",
      "1<x<2 1<y<2 z=10, where 0<x-y<1",
    ),
    ("fence 8 9 0 5 1 1\nhandrail 8 7 1 1 4 1", "fence at x=9", "9<=x<10 7<y<=8 z=0"),
    (
      "rail -1000000000000000 999999999999996 2 1 4 1\npost -999999999999999 999999999999996 0 1 1 5",
      "rail at y=999999999999997",
      "-1000000000000000<x<-999999999999999 999999999999997<=y<999999999999998 z=0, "
        + "where -1999999999999997<x-y<-1999999999999996",
    ),
  )

  expect lines_under("Further cuts", output("", input)) == [cut, "when it stands at {place}"]
}

test "the picture marks a place between cells" {
  svg = output("-f svg", rail_and_post)
  expect svg.count("<title>a character here needs cuts: rail at y=1</title>") == 4
}

test "places are listed by position, whatever the order of the scene's lines" {
  lines = ["beam 0 1 0 9 1 1", "west 0 0 1 1 3 1", "east 4 0 1 1 3 1"]
  input = each(lines.join("\n"), lines.reversed().join("\n"))
  expect output("", input).ends_with("""
      west at y=1
        when it stands at 1<=x<2 -1<y<=0 z=0, where 1<=x-y<2
      east at y=1
        when it stands at 5<=x<6 -1<y<=0 z=0, where 5<=x-y<6

    """)
}

const rail_in_two = """
  Drawing order, back to front:
    object  x  y  z  width  depth  height
    rail    1  0  2      1      1       1  piece 1 of 2
    post    2  0  0      1      1       5
    rail    1  1  2      1      3       1  piece 2 of 2

  Objects in cycles: none

  Cuts: none

  Cuts for characters:
    rail at y=1, for a 1x1x2 character

  """

test "--walkable makes the character's cuts in the drawing order" {
  expect output("--walkable", rail_and_post) == rail_in_two
  expect output("--walkable -c 1x1x2 -c 2x1x2 -c 01x1x2 -f json", rail_and_post)
    == rail_in_two_json + "}\n"
}

// All but the closing brace.
const rail_in_two_json = [
  `{"order":[`,
  `{"object":"rail","box":{"x":1,"y":0,"z":2,"width":1,"depth":1,"height":1},"piece":1,"pieces":2},`,
  `{"object":"post","box":{"x":2,"y":0,"z":0,"width":1,"depth":1,"height":5},"piece":1,"pieces":1},`,
  `{"object":"rail","box":{"x":1,"y":1,"z":2,"width":1,"depth":3,"height":1},"piece":2,"pieces":2}],`,
  `"cycles":[],"cuts":[],"characters":["1x1x2","2x1x2"],"character_cuts":[{"cut":`,
  `{"object":"rail","box":{"x":1,"y":0,"z":2,"width":1,"depth":4,"height":1},`,
  `"is_whole":true,"axis":"y","at":1},"character":"1x1x2"}]`,
].join("")

test "characters are taken in the order given, and their cuts are listed by object" {
  input = rail_and_post + "fence 8 9 0 5 1 1\nhandrail 8 7 1 1 4 1\n"
  expect output("--walkable -c 2x2x3 -c 1x1x2 -c 2x2x3", input) == """
    Drawing order, back to front:
      object    x  y  z  width  depth  height
      rail      1  0  2      1      1       1  piece 1 of 2
      post      2  0  0      1      1       5
      rail      1  1  2      1      3       1  piece 2 of 2
      handrail  8  7  1      1      2       1  piece 1 of 2
      fence     8  9  0      5      1       1
      handrail  8  9  1      1      2       1  piece 2 of 2

    Objects in cycles: none

    Cuts: none

    Cuts for characters:
      rail at y=1, for a 1x1x2 character
      handrail at y=9, for a 2x2x3 character

    """
}

test "every size counts with --walkable, and only the last without it" {
  bad_size = refused(
    "--character must be WIDTHxDEPTHxHEIGHT, such as 1x1x2, each from 1 to 10^15 (see --help)",
    exit_code: 2,
  )

  expect run("pinwheel -c 2x2x3 -c tall -c 1x1x3") == run("pinwheel -c 1x1x3")
  expect run("pinwheel -c 1x1x3 -c tall") == bad_size
  expect run("pinwheel --walkable -c tall -c 1x1x3") == bad_size
}

test "--at names the last piece that the character hides" {
  input = """
    counter 2 7 0 4 1 1
    flagpole 3 6 0 1 1 4
    awning 2 5 1 1 4 1
    fence 8 9 0 5 1 1
    handrail 8 7 1 1 4 1
    """

  expect output("--walkable --at 9.5,10,0", input) == """
    Drawing order, back to front:
      object    x  y  z  width  depth  height
      counter   2  7  0      1      1       1  piece 1 of 2
      awning    2  5  1      1      4       1
      flagpole  3  6  0      1      1       4
      counter   3  7  0      3      1       1  piece 2 of 2
      fence     8  9  0      1      1       1  piece 1 of 2
      handrail  8  7  1      1      4       1
      fence     9  9  0      4      1       1  piece 2 of 2

    Objects in cycles:
      counter, flagpole, awning

    Cuts:
      counter at x=3, because counter hides flagpole hides awning hides counter

    Cuts for characters:
      fence at x=9, for a 1x1x2 character

    For a 1x1x2 character at x=9.5 y=10 z=0:
      last piece that it hides: fence (piece 2 of 2)
      pieces to move after it: none

    """
}

test "--at lists the pieces that have to move after the character" {
  input = """
    shed 0 0 0 2 2 2
    fence 0 4 0 9 1 1
    sign 1 5 0 1 1 2
    barrel 6 1 0 1 1 1
    well 9 6 0 1 1 1
    """

  expect output("--walkable --at 6.50,2.5,0", input) == """
    Drawing order, back to front:
      object  x  y  z  width  depth  height
      shed    0  0  0      2      2       2
      fence   0  4  0      9      1       1
      sign    1  5  0      1      1       2
      barrel  6  1  0      1      1       1
      well    9  6  0      1      1       1

    Objects in cycles: none

    Cuts: none

    Cuts for characters: none

    For a 1x1x2 character at x=6.5 y=2.5 z=0:
      last piece that it hides: barrel
      pieces to move after it: fence, sign

    """
}

test "the character can stand on a thousandth of a unit" {
  input = "crate 0 0 0 1 1 1"

  expect output("--walkable --at -0.999,0,1", input) == """
    Drawing order, back to front:
      object  x  y  z  width  depth  height
      crate   0  0  0      1      1       1

    Objects in cycles: none

    Cuts: none

    Cuts for characters: none

    For a 1x1x2 character at x=-0.999 y=0 z=1:
      last piece that it hides: crate
      pieces to move after it: none

    """
}

test "--at only adds a last section, or a last field" {
  expect output("--walkable -c 1x1x2 -c 2x1x2 --at 1.5,1.25,0 -f json", rail_and_post)
    == rail_in_two_json + `,"character_at":{"slot":2,"moved":[]}}` + "\n"

  expect output("--walkable --at -0,20.100,0", rail_and_post) == rail_in_two + """

    For a 1x1x2 character at x=0 y=20.1 z=0:
      last piece that it hides: none
      pieces to move after it: none

    """
}

test "a position where the character can't stand gets no answer" {
  (input, position, problem) = each(
    ("crate 0 0 0 1 1 1\n", "-1,0,1", "has nothing to stand on"),
    ("", "0,0,-1", "has nothing to stand on"),
    (rail_and_post, "1.001,0,0", "shares space with post"),
    // It's in the air, and inside both.
    (rail_and_post, "1.5,0,1", "shares space with rail"),
    // The top of the post's lower piece is nothing to stand on.
    (pinwheel, "1,0,1", "shares space with post"),
  )

  expect run("--walkable --at {position} -f {each("text", "json", "svg")}", input)
    == refused("the character {problem}", exit_code: 2)
}

test "a wrong option comes before a mistake in the scene, and that before the position" {
  input = "a 0 0 0 1 1 1\nb 0 0 0 1 1 1\n"
  expect run("--walkable --at 0,0,0", input) == refused("line 2: b shares space with a on line 1")

  expect run("--at 0,0,0", input) == refused("--at needs --walkable (see --help)", exit_code: 2)

  malformed = run("--walkable --at 0,0,0.5", input)
  expect malformed.exit_code == 2 and malformed.stdout == ""
  expect malformed.stderr.starts_with("isosort: --at must be X,Y,Z")
}

fn titles_in(svg: Str) -> List<Text> {
  svg.lines().filter_map(line => line.cut_text("<title>").1?.cut('<').0).map(title => "{title}")
}

// Titles that come in a row are given once, after their count.
fn counted_titles_in(svg: Str) -> List<Text> {
  titles_in(svg).chunks_by(title => title).map(same => "{same.size} {same[0]}")
}

fn points_in(svg: Str) -> List<Text> {
  svg.lines().filter_map(line => line.cut_text(`points="`).1?.cut('"').0).map(points => "{points}")
}

test "the picture of a walkable scene colors what's cut for a character, and marks no places" {
  svg = output("--walkable -f svg", rail_and_post)
  expect titles_in(svg)
    == ["rail, piece 1 of 2", "post", "rail, piece 2 of 2"].flat_map(it => List.filled(3, "{it}"))
  expect svg.count("hsl(40,65%") == 6 and svg.count("hsl(35,10%") == 3
}

test "the picture of a frame has the character in red, and then the pieces that move" {
  input =
    "shed 0 0 0 2 2 2\nfence 0 4 0 9 1 1\nsign 1 5 0 1 1 2\nbarrel 6 1 0 1 1 1\nwell 9 6 0 1 1 1"
  svg = output("--walkable --at 6.5,2.5,0 -f svg", input)
  expect counted_titles_in(svg)
    == ["3 shed", "3 barrel", "3 a 1x1x2 character", "3 fence", "3 sign", "3 well"]
  expect svg.lines().all(line => line.contains("hsl(0,") == line.contains("character"))
}

test "the character is painted between cells, however far out it is" {
  (input, position) = each(
    ("crate 0 0 0 1 1 1", "0.5,-0.25,1"),
    ("crate 999999999999999 -999999999999999 0 1 1 1", "999999999999999.5,-999999999999999.25,1"),
  )

  // The picture is 5.5 steps wide and 7.75 high. These are the tops of the crate and the character.
  svg = output("--walkable --at {position} -f svg", input)
  points = points_in(svg)
  expect svg.contains(`viewBox="0 0 730 1020"`)
  expect points[0] == "10.00,622.90 268.06,493.87 526.13,622.90 268.06,751.94"
  expect points[3] == "203.55,139.03 461.61,10.00 719.68,139.03 461.61,268.06"
}

test "each failure has its message and exit code, and prints no order" {
  expect run("", "\nwell 1 2 3\n")
    == refused("line 2: expected NAME X Y Z WIDTH DEPTH HEIGHT [whole]")

  expect run("", "{pinwheel}\nbird 1 0 2 1 1 1")
    == refused("line 5: bird shares space with post on line 2")

  expect run("x") == refused("\"x\": no such file or folder", exit_code: 2)
  expect run("--nonsense").exit_code == 2
}

test "a name is taken even if it's repeated after a byte-order mark, as in two joined files" {
  expect run("", "\u{FEFF}well 0 0 0 1 1 1\n\u{FEFF}well 5 0 0 1 1 1\n")
    == refused("line 2: well is already the name on line 1")
}

test "a scene whose lines end with CR alone isn't taken for one long comment" {
  expect run("", "# a pinwheel\n{pinwheel}".replace("\n", "\r"))
    == refused("line 1: a line must end with LF or CR LF")
}

test "the first line that's wrong is reported, whatever is wrong further down" {
  (input, message) = each(
    (
      "a 0 0 0 2 2 2\nb 9 9 9 1 1 1\nc 9 9 9 1 1 1\nd 0 0 0 1 1 1",
      "line 3: c shares space with b on line 2",
    ),
    ("a 0 0 0 1 1 1\nb 0 0 0 1 1 1\nc 1 2", "line 2: b shares space with a on line 1"),
    ("a 0 0 0 1 1 1\nb 0 0 0 1 1 1\na 5 5 5 1 1 1", "line 2: b shares space with a on line 1"),
    (
      "a 0 0 0 1 1 1\nc 1 2\nb 0 0 0 1 1 1",
      "line 2: expected NAME X Y Z WIDTH DEPTH HEIGHT [whole]",
    ),
    ("a 0 0 0 1 1 1\na 0 0 0 1 1 1", "line 2: a is already the name on line 1"),
    ("a 0 0 0 1 1 1\na 0 ? 0 0 1 1", "line 2: y must be a whole number from -10^15 to 10^15"),
    ("a 1 0 0 1 1 1\nb 0 0 0 1 1 1\nc 0 0 0 2 1 1", "line 3: c shares space with a on line 1"),
  )

  expect run("", input) == refused(message)
}

test "a cycle's one plain object is cut in place of its marked ones" {
  input = "beam 0 1 3 3 1 1 whole\npost 1 0 0 1 1 6\nrail 0 0 4 1 3 1 whole\n"
  expect output("", input) == """
    Drawing order, back to front:
      object  x  y  z  width  depth  height
      post    1  0  0      1      1       4  piece 1 of 2
      beam    0  1  3      3      1       1
      rail    0  0  4      1      3       1
      post    1  0  4      1      1       2  piece 2 of 2

    Objects in cycles:
      beam, post, rail

    Cuts:
      post at z=4, because post hides rail hides beam hides post

    Further cuts for a 1x1x2 character: none

    """
}

test "JSON doesn't show the marks, and `is_whole` is still about the box that's cut" {
  input = "beam 0 1 0 3 1 1\npost 1 0 0 1 1 3 whole  # it has a flag\nrail 0 0 1 1 3 1 whole\n"
  expected = [
    `{"order":[`,
    `{"object":"beam","box":{"x":0,"y":1,"z":0,"width":1,"depth":1,"height":1},"piece":1,"pieces":2},`,
    `{"object":"rail","box":{"x":0,"y":0,"z":1,"width":1,"depth":3,"height":1},"piece":1,"pieces":1},`,
    `{"object":"post","box":{"x":1,"y":0,"z":0,"width":1,"depth":1,"height":3},"piece":1,"pieces":1},`,
    `{"object":"beam","box":{"x":1,"y":1,"z":0,"width":2,"depth":1,"height":1},"piece":2,"pieces":2}],`,
    `"cycles":[["beam","post","rail"]],`,
    `"cuts":[{"cut":{"object":"beam","box":{"x":0,"y":1,"z":0,"width":3,"depth":1,"height":1},`,
    `"is_whole":true,"axis":"x","at":1},"cycle":["beam","post","rail"]}],`,
    `"character":"1x1x2","further_cuts":[]}`,
    "\n",
  ].join("")

  expect output("-f json", input) == expected
}

const marked_rail_and_post = "rail 1 0 2 1 4 1 whole\npost 2 0 0 1 1 5\n"

test "a further cut spares a marked object" {
  expect output("", marked_rail_and_post) == """
    Drawing order, back to front:
      object  x  y  z  width  depth  height
      rail    1  0  2      1      4       1
      post    2  0  0      1      1       5

    Objects in cycles: none

    Cuts: none

    Further cuts for a 1x1x2 character:
      post at z=2
        when it stands at 1<x<2 1<=y<2 z=0, where 0<x-y<1

    """
}

test "--walkable spares a marked object, and --at goes by the other's pieces" {
  expect output("--walkable --at 1.5,1.25,0", marked_rail_and_post) == """
    Drawing order, back to front:
      object  x  y  z  width  depth  height
      post    2  0  0      1      1       2  piece 1 of 2
      rail    1  0  2      1      4       1
      post    2  0  2      1      1       3  piece 2 of 2

    Objects in cycles: none

    Cuts: none

    Cuts for characters:
      post at z=2, for a 1x1x2 character

    For a 1x1x2 character at x=1.5 y=1.25 z=0:
      last piece that it hides: post (piece 1 of 2)
      pieces to move after it: none

    """
}

test "--walkable cuts a handrail along the face of a marked fence" {
  expect output("--walkable", "fence 8 9 0 5 1 1 whole\nhandrail 8 7 1 1 4 1\n") == """
    Drawing order, back to front:
      object    x  y  z  width  depth  height
      handrail  8  7  1      1      2       1  piece 1 of 2
      fence     8  9  0      5      1       1
      handrail  8  9  1      1      2       1  piece 2 of 2

    Objects in cycles: none

    Cuts: none

    Cuts for characters:
      handrail at y=9, for a 1x1x2 character

    """
}

test "an object that's named `whole` isn't marked by that, nor by a comment" {
  input = """
    whole 2 7 0 4 1 1  # whole
    flagpole 3 6 0 1 1 4 whole
    awning 2 5 1 1 4 1 whole
    well 30 20 0 2 2 1 whole
    """

  expect output("", input) == """
    Drawing order, back to front:
      object     x   y  z  width  depth  height
      whole      2   7  0      1      1       1  piece 1 of 2
      awning     2   5  1      1      4       1
      flagpole   3   6  0      1      1       4
      whole      3   7  0      3      1       1  piece 2 of 2
      well      30  20  0      2      2       1

    Objects in cycles:
      whole, flagpole, awning

    Cuts:
      whole at x=3, because whole hides flagpole hides awning hides whole

    Further cuts for a 1x1x2 character: none

    """
}

test "any other eighth word, or a ninth, is the wrong number of words" {
  (input, line_number) = each(
    ("well 0 0 0 2 2 1 whole\nmill 5 0 0 3 3 6 Whole\n", 2),
    ("well 0 0 0 2 2 1 whole whole\n", 1),
  )

  expect run("", input)
    == refused("line {line_number}: expected NAME X Y Z WIDTH DEPTH HEIGHT [whole]")
}

test "a mark that spares nothing changes nothing, in any format" {
  options = "{each("", "--walkable")} -f {each("text", "json", "svg")}"
  expect output(options, pinwheel + "well 30 20 0 2 2 1 whole")
    == output(options, pinwheel + "well 30 20 0 2 2 1")
}

fn all_marked(input: Str) -> Text { input.replace("\n", " whole\n") }

test "a cycle of marked objects is refused, at the last of them" {
  options = each("", "-f json", "-f svg", "--walkable", "--walkable --at 1,0,0")
  expect run(options, all_marked(pinwheel))
    == refused("line 3: rail can't be kept whole, because rail hides beam hides post hides rail")
}

test "marked objects that catch the character between them are refused" {
  (options, why) = each(
    ("", "needs it cut when it stands at 1<x<2 1<=y<2 z=0, where 0<x-y<1"),
    ("--walkable -c 1x1x3 -c 1x1x2", "hides post hides rail hides the character"),
  )

  input = all_marked(rail_and_post)
  expect run(options, input)
    == refused("line 2: post can't be kept whole, because a 1x1x2 character {why}")

  expect run("-c 1x1x3", input) == run("-c 1x1x3", rail_and_post)
}

test "marks are judged last, for the scene alone and then for the character" {
  far_rail_and_post = all_marked("bar 21 0 2 1 4 1\npole 22 0 0 1 1 5\n")
  (input, start) = each(
    (all_marked(pinwheel) + "nonsense", "line 4: expected"),
    (all_marked(pinwheel) + "bird 1 0 2 1 1 1", "line 4: bird shares space"),
    (far_rail_and_post + all_marked(pinwheel), "line 5: rail can't"),
    (far_rail_and_post + all_marked(rail_and_post), "line 2: pole can't"),
    (all_marked(rail_and_post) + far_rail_and_post, "line 2: post can't"),
  )

  ended = run(each("", "--walkable"), input)
  expect ended.exit_code == 1 and ended.stderr.starts_with("isosort: {start}")
}

test "a line further down can save the marks, by keeping the character out" {
  input = all_marked(rail_and_post) + "crate 1 1 0 1 1 1"
  expect run(each("", "--walkable"), input).exit_code == 0
}

test "a character on a roof counts, though nothing leads up there" {
  input = """
    a 0 0 0 4 4 7
    b 5 0 0 4 4 8
    c 0 4 0 7 4 6
    """

  expect output("", input) == """
    Drawing order, back to front:
      object  x  y  z  width  depth  height
      a       0  0  0      4      4       7
      b       5  0  0      4      4       8
      c       0  4  0      7      4       6

    Objects in cycles: none

    Cuts: none

    Further cuts for a 1x1x2 character:
      b at z=6
        when it stands at x=4 3<y<4 z=6

    """
}

test "so does one at z=0 above a sunken floor" {
  input = "floor 0 0 -6 8 8 1\nrail 1 0 2 1 4 1 whole\npost 2 0 -5 1 1 10 whole\n"
  expect run("", input) == refused(
    "line 3: post can't be kept whole, because a 1x1x2 character needs it cut when it stands at 1<x<2 1<=y<2 z=0, where 0<x-y<1"
  )
}

test "a town with a long fence in each street needs no cuts" {
  input = """
    house-0-0 0 0 0 4 4 6
    house-1-0 5 0 0 4 4 6
    fence-0 0 6 0 10 1 1
    house-0-1 0 8 0 4 4 6
    house-1-1 5 8 0 4 4 6
    fence-1 0 14 0 10 1 1
    """

  expect output("", input) == """
    Drawing order, back to front:
      object     x   y  z  width  depth  height
      house-0-0  0   0  0      4      4       6
      house-1-0  5   0  0      4      4       6
      fence-0    0   6  0     10      1       1
      house-0-1  0   8  0      4      4       6
      house-1-1  5   8  0      4      4       6
      fence-1    0  14  0     10      1       1

    Objects in cycles: none

    Cuts: none

    Further cuts for a 1x1x2 character: none

    """
}

test "nor does one whose streets run along y, for a character behind a fence" {
  input = """
    house-0-0 0 0 0 4 4 6
    house-1-0 0 5 0 4 4 6
    fence-0 6 0 0 1 10 1
    house-0-1 8 0 0 4 4 6
    house-1-1 8 5 0 4 4 6
    fence-1 14 0 0 1 10 1
    """

  expect output("--walkable --at 4.5,4.75,0", input) == """
    Drawing order, back to front:
      object      x  y  z  width  depth  height
      house-0-0   0  0  0      4      4       6
      house-1-0   0  5  0      4      4       6
      fence-0     6  0  0      1     10       1
      house-0-1   8  0  0      4      4       6
      house-1-1   8  5  0      4      4       6
      fence-1    14  0  0      1     10       1

    Objects in cycles: none

    Cuts: none

    Cuts for characters: none

    For a 1x1x2 character at x=4.5 y=4.75 z=0:
      last piece that it hides: house-1-0
      pieces to move after it: none

    """
}

const fence_and_handrail =
  "house 0 0 0 4 4 6\nfence 0 6 0 1580 1 1 whole\nhandrail 1500 4 1 1 4 1\n"

test "a place is found at the far end of a long fence" {
  expect output("", fence_and_handrail) == """
    Drawing order, back to front:
      object       x  y  z  width  depth  height
      house        0  0  0      4      4       6
      fence        0  6  0   1580      1       1
      handrail  1500  4  1      1      4       1

    Objects in cycles: none

    Cuts: none

    Further cuts for a 1x1x2 character:
      handrail at y=6
        when it stands at 1501<=x<1502 4<y<=5 z=0

    """
}

test "--walkable makes the cut for that place" {
  expect output("--walkable", fence_and_handrail) == """
    Drawing order, back to front:
      object       x  y  z  width  depth  height
      house        0  0  0      4      4       6
      fence        0  6  0   1580      1       1
      handrail  1500  4  1      1      2       1  piece 1 of 2
      handrail  1500  6  1      1      2       1  piece 2 of 2

    Objects in cycles: none

    Cuts: none

    Cuts for characters:
      handrail at y=6, for a 1x1x2 character

    """
}

const row_of_crates = """
  beam 0 1 0 6 1 1
  post 4 0 0 1 1 3 whole
  rail 0 0 1 1 3 1 whole
  crate1 1 0 1 1 1 2
  crate2 2 0 1 1 1 1
  crate3 3 0 1 1 1 2
  """

test "the beam is cut for a cycle through a row of crates" {
  expect output("", row_of_crates) == """
    Drawing order, back to front:
      object  x  y  z  width  depth  height
      beam    0  1  0      1      1       1  piece 1 of 2
      rail    0  0  1      1      3       1
      crate1  1  0  1      1      1       2
      crate2  2  0  1      1      1       1
      crate3  3  0  1      1      1       2
      post    4  0  0      1      1       3
      beam    1  1  0      5      1       1  piece 2 of 2

    Objects in cycles:
      beam, post, rail, crate1, crate2, crate3

    Cuts:
      beam at x=1, because beam hides post hides crate3 hides crate2 hides crate1 hides rail hides beam

    Further cuts for a 1x1x2 character: none

    """
}

test "with the beam marked too, the row is refused at the rail's line" {
  expect run("", row_of_crates.replace("6 1 1", "6 1 1 whole")) == refused(
    "line 3: rail can't be kept whole, because rail hides beam hides post hides crate3 hides crate2 hides crate1 hides rail"
  )
}

// A line of a scene whose objects are all in one row of cells.
type Line = blank | unreadable | object(name: Int, x: Int, width: Int)

fn random_line(edit rng: random.Rng) -> Line {
  match rng.below(20) {
    0 => :unreadable
    1 | 2 => :blank
    else => :object(rng.below(200), rng.below(80), 1 + rng.below(5))
  }
}

// Reads from the top, and compares each line with every line above it.
fn first_mistake(lines: [Line]) -> BadLine? {
  for at, line in lines {
    line_number = at + 1
    if line is :unreadable {
      return BadLine { line_number, problem: "expected NAME X Y Z WIDTH DEPTH HEIGHT [whole]" }
    }

    :object(name, x, width) = line else continue
    if lines[..at].find_where(it => it is :object(other, _, _) and other == name) is some(above) {
      return BadLine { line_number, problem: "{name} is already the name on line {above + 1}" }
    }

    for above in 0..at {
      :object(other, other_x, other_width) = lines[above] else continue
      if x < other_x + other_width and other_x < x + width {
        problem = "{name} shares space with {other} on line {above + 1}"
        return BadLine { line_number, problem }
      }
    }
  }

  none
}

test "a scene is refused just when it has a mistake, and for the first from the top" (seed: u64) {
  var rng = random.new(seed)
  lines = List.filled_by(rng.below(30), _ => random_line(edit rng))
  input = lines
    .map(line => match line {
      :blank => "# nothing"
      :unreadable => "nonsense"
      :object(name, x, width) => "{name} {x} 0 0 {width} 1 1"
    })
    .join("\n")

  if first_mistake(lines) is some(mistake) {
    expect run("", input) == refused("line {mistake.line_number}: {mistake.problem}")
  } else {
    expect run("", input).exit_code == 0
  }
}

// Changes one byte of a valid input, or truncates the input there.
test "damaged input is answered or refused, with no hang or panic" (position: u16, new_byte: u8?) {
  var input = copy pinwheel.bytes
  index = Int(position) % input.size
  if new_byte is some(byte) { input[index] = byte } else { input.truncate(index) }
  _ = tasks.isolated(
    limits: tasks.Limits { cpu: :total(1s), memory: 1 << 28 },
    () => answer(input, Options { file: none }).size catch BadLine(_) { 0 },
  )
}

test "a reader that goes away ends the tool with 141" {
  with_tool(() => {
    process = start_command("pinwheel")
    process.close_output()
    expect process.wait_for_exit(1m) == 141
  })
}
