// Runs the real main on a simulated machine. The tests here are about input, output and the three
// formats. Those in command/ take one subject each, and share these helpers.
import tasks
import server/scenarios { CommandResult, run_command, start_command }
import ./model { person }
import ./report { PlainEnding }
import ./scene { BadLine }

with scenarios

pub const pinwheel = "beam 0 1 0 3 1 1\npost 1 0 0 1 1 3\nrail 0 0 1 1 3 1\n"
pub const rail_and_post = "rail 1 0 2 1 4 1\npost 2 0 0 1 1 5\n"

fn with_tool(scene: fn()) {
  scenarios.run(main, autostart: false, files: [("pinwheel", pinwheel)], scene)
}

// Each run has a new machine, with the pinwheel in a file of that name.
pub fn run(arguments: Str, input: Str = "") -> CommandResult {
  var ended = CommandResult {}
  with_tool(() => { ended = run_command(arguments, input: input) })
  ended
}

// What a run prints. It has to succeed, with no message.
pub fn output(arguments: Str, input: Str = "") -> Text {
  ended = run(arguments, input)
  expect (ended.exit_code, ended.stderr) == (0, "")
  ended.stdout
}

// How a run ends if it prints this message and no answer.
pub fn refused(message: Str, exit_code: Int = 1) -> CommandResult {
  CommandResult { exit_code, stderr: "isosort: {message}\n" }
}

// The lines below a title in the text, with single spaces between their words.
pub fn lines_under(title: Str, text: Str) -> List<Text> {
  section = text.split_text("\n\n").first_where(it => it.starts_with(title))
    else panic("every section has its title")
  section.lines()[1..].map(line => line.words().list().join(" "))
}

pub fn titles_in(svg: Str) -> List<Text> {
  svg.lines().filter_map(line => line.cut_text("<title>").1?.cut('<').0).map(title => "{title}")
}

test "a cycle is found and cut, from a file or from standard input" {
  expected = """
    Drawing order, back to front:
      object  x  y  z  width  depth  height
      post    1  0  0      1      1       1  piece 1 of 2
      beam    0  1  0      3      1       1
      rail    0  0  1      1      3       1
      post    1  0  1      1      1       2  piece 2 of 2

    Objects in cycles:
      beam, post, rail

    Cuts:
      post at z=1, because post hides rail hides beam hides post

    Further cuts for a 1x1x2 character:
      rail at y=1
        when it stands at 2<=x<3 -1<y<=0 z=0, where 2<=x-y<3

    """

  expect output("pinwheel") == expected
  expect output("", pinwheel) == expected
  expect output("-", pinwheel) == expected
}

test "a file in a folder can have comments, tabs and CR LF" {
  yard =
    "# a yard\r\n\r\nlamp\t1 1 1 1 1 1  # on the crate\r\ncrate 1 1 0 1 1 1\r\nfloor 0 0 -1 9 9 1"
  expected = """
    Drawing order, back to front:
      object  x  y   z  width  depth  height
      floor   0  0  -1      9      9       1
      crate   1  1   0      1      1       1
      lamp    1  1   1      1      1       1

    Objects in cycles: none

    Cuts: none

    Further cuts for a 1x1x2 character: none

    """

  scenarios.run(main, autostart: false, files: [("maps/yard.txt", yard)], () => {
    expect run_command("maps/yard.txt") == CommandResult { stdout: expected }
  })
}

test "JSON has the same answer" {
  expected = [
    `{"order":[`,
    `{"object":"post","box":{"x":1,"y":0,"z":0,"width":1,"depth":1,"height":1},"piece":1,"pieces":2},`,
    `{"object":"beam","box":{"x":0,"y":1,"z":0,"width":3,"depth":1,"height":1},"piece":1,"pieces":1},`,
    `{"object":"rail","box":{"x":0,"y":0,"z":1,"width":1,"depth":3,"height":1},"piece":1,"pieces":1},`,
    `{"object":"post","box":{"x":1,"y":0,"z":1,"width":1,"depth":1,"height":2},"piece":2,"pieces":2}],`,
    `"cycles":[["beam","post","rail"]],`,
    `"cuts":[{"cut":{"object":"post","box":{"x":1,"y":0,"z":0,"width":1,"depth":1,"height":3},`,
    `"is_whole":true,"axis":"z","at":1},"cycle":["post","rail","beam"]}],`,
    `"character":"1x1x2","further_cuts":[{"cuts":[`,
    `{"object":"rail","box":{"x":0,"y":0,"z":1,"width":1,"depth":3,"height":1},`,
    `"is_whole":true,"axis":"y","at":1}],`,
    `"places":[{"x":{"first":2,"last":3,"includes_first":true,"includes_last":false},`,
    `"y":{"first":-1,"last":0,"includes_first":false,"includes_last":true},`,
    `"x_minus_y":{"first":2,"last":3,"includes_first":true,"includes_last":false},"z":0}]}]}`,
    "\n",
  ].join("")

  expect output("pinwheel --format json") == expected
}

test "every format has the report's pieces, in its order" (seed: u64) {
  var input = ""
  for id, box in model.jumble(seed, 8, 60) {
    input.add("box-{id} {box.x.low} {box.y.low} {box.z.low} ")
    input.add("{box.x.size()} {box.y.size()} {box.z.size()}\n")
  }

  solved = solver.solve(scene.parse(input), person)
  expect json.decode<Report<PlainEnding>>(output("-f json", input)) == solved

  var rows: List<Text> = ["object x y z width depth height"], titles = List<Text>()
  for piece in solved.order {
    box = piece.box
    row = "{piece.object} {box.x} {box.y} {box.z} {box.width} {box.depth} {box.height}"
    number = "piece {piece.piece} of {piece.pieces}"
    rows.push(if piece.pieces == 1 { row } else { "{row} {number}" })
    titles.grow_by(3, if piece.pieces == 1 { piece.object } else { "{piece.object}, {number}" })
  }

  text = output("", input)
  further_cuts = solved.ending.value.further_cuts
  places = further_cuts.sum(further => further.places.size)
  expect lines_under("Drawing order", text) == rows
  expect lines_under("Objects in cycles", text) == solved.cycles.map(names => names.join(", "))
  expect lines_under("Cuts", text).size == solved.cuts.size
  expect lines_under("Further cuts", text).size == further_cuts.size + places

  painted = titles_in(output("-f svg", input))
  expect painted.size == titles.size + 4 * places and painted[..titles.size] == titles
}

test "an empty scene has nothing to draw" {
  expect output("", "# nothing yet\n")
    == "Drawing order, back to front: none\n\nObjects in cycles: none\n\nCuts: none\n\n"
      + "Further cuts for a 1x1x2 character: none\n"
}

// Changes one byte of a valid input, or truncates the input there.
test "damaged input is answered or refused, with no hang or panic" (position: u16, new_byte: u8?) {
  var input = copy pinwheel.bytes
  index = Int(position) % input.size
  if new_byte is some(byte) { input[index] = byte } else { input.truncate(index) }
  _ = tasks.isolated(
    limits: tasks.Limits { cpu: :total(1s), memory: 1 << 28 },
    () => answer(input, Options { file: none }).size catch BadLine(_) { 0 },
  )
}

test "a reader that goes away ends the tool with 141" {
  with_tool(() => {
    process = start_command("pinwheel")
    process.close_output()
    expect process.wait_for_exit(1m) == 141
  })
}
