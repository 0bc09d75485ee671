// The cuts that --walkable makes, and the frame that --at gives.
import server/scenarios
import /src/main { output, pinwheel, rail_and_post, refused, run }

with scenarios

const rail_in_two = """
  Drawing order, back to front:
    object  x  y  z  width  depth  height
    rail    1  0  2      1      1       1  piece 1 of 2
    post    2  0  0      1      1       5
    rail    1  1  2      1      3       1  piece 2 of 2

  Objects in cycles: none

  Cuts: none

  Cuts for characters:
    rail at y=1, for a 1x1x2 character

  """

// All but the closing brace.
const rail_in_two_json = [
  `{"order":[`,
  `{"object":"rail","box":{"x":1,"y":0,"z":2,"width":1,"depth":1,"height":1},"piece":1,"pieces":2},`,
  `{"object":"post","box":{"x":2,"y":0,"z":0,"width":1,"depth":1,"height":5},"piece":1,"pieces":1},`,
  `{"object":"rail","box":{"x":1,"y":1,"z":2,"width":1,"depth":3,"height":1},"piece":2,"pieces":2}],`,
  `"cycles":[],"cuts":[],"characters":["1x1x2","2x1x2"],"character_cuts":[{"cut":`,
  `{"object":"rail","box":{"x":1,"y":0,"z":2,"width":1,"depth":4,"height":1},`,
  `"is_whole":true,"axis":"y","at":1},"character":"1x1x2"}]`,
].join("")

test "--walkable makes the character's cuts in the drawing order" {
  expect output("--walkable", rail_and_post) == rail_in_two
  expect output("--walkable -c 1x1x2 -c 2x1x2 -c 01x1x2 -f json", rail_and_post)
    == rail_in_two_json + "}\n"
}

test "characters are taken in the order given, and their cuts are listed by object" {
  input = rail_and_post + "fence 8 9 0 5 1 1\nhandrail 8 7 1 1 4 1\n"
  expect output("--walkable -c 2x2x3 -c 1x1x2 -c 2x2x3", input) == """
    Drawing order, back to front:
      object    x  y  z  width  depth  height
      rail      1  0  2      1      1       1  piece 1 of 2
      post      2  0  0      1      1       5
      rail      1  1  2      1      3       1  piece 2 of 2
      handrail  8  7  1      1      2       1  piece 1 of 2
      fence     8  9  0      5      1       1
      handrail  8  9  1      1      2       1  piece 2 of 2

    Objects in cycles: none

    Cuts: none

    Cuts for characters:
      rail at y=1, for a 1x1x2 character
      handrail at y=9, for a 2x2x3 character

    """
}

test "every size counts with --walkable, and only the last without it" {
  bad_size = refused(
    "--character must be WIDTHxDEPTHxHEIGHT, such as 1x1x2, each from 1 to 10^15 (see --help)",
    exit_code: 2,
  )

  expect run("pinwheel -c 2x2x3 -c tall -c 1x1x3") == run("pinwheel -c 1x1x3")
  expect run("pinwheel -c 1x1x3 -c tall") == bad_size
  expect run("pinwheel --walkable -c tall -c 1x1x3") == bad_size
}

test "--at names the last piece that the character hides" {
  input = """
    counter 2 7 0 4 1 1
    flagpole 3 6 0 1 1 4
    awning 2 5 1 1 4 1
    fence 8 9 0 5 1 1
    handrail 8 7 1 1 4 1
    """

  expect output("--walkable --at 9.5,10,0", input) == """
    Drawing order, back to front:
      object    x  y  z  width  depth  height
      counter   2  7  0      1      1       1  piece 1 of 2
      awning    2  5  1      1      4       1
      flagpole  3  6  0      1      1       4
      counter   3  7  0      3      1       1  piece 2 of 2
      fence     8  9  0      1      1       1  piece 1 of 2
      handrail  8  7  1      1      4       1
      fence     9  9  0      4      1       1  piece 2 of 2

    Objects in cycles:
      counter, flagpole, awning

    Cuts:
      counter at x=3, because counter hides flagpole hides awning hides counter

    Cuts for characters:
      fence at x=9, for a 1x1x2 character

    For a 1x1x2 character at x=9.5 y=10 z=0:
      last piece that it hides: fence (piece 2 of 2)
      pieces to move after it: none

    """
}

test "--at lists the pieces that have to move after the character" {
  input = """
    shed 0 0 0 2 2 2
    fence 0 4 0 9 1 1
    sign 1 5 0 1 1 2
    barrel 6 1 0 1 1 1
    well 9 6 0 1 1 1
    """

  expect output("--walkable --at 6.50,2.5,0", input) == """
    Drawing order, back to front:
      object  x  y  z  width  depth  height
      shed    0  0  0      2      2       2
      fence   0  4  0      9      1       1
      sign    1  5  0      1      1       2
      barrel  6  1  0      1      1       1
      well    9  6  0      1      1       1

    Objects in cycles: none

    Cuts: none

    Cuts for characters: none

    For a 1x1x2 character at x=6.5 y=2.5 z=0:
      last piece that it hides: barrel
      pieces to move after it: fence, sign

    """
}

test "the character can stand on a thousandth of a unit" {
  input = "crate 0 0 0 1 1 1"

  expect output("--walkable --at -0.999,0,1", input) == """
    Drawing order, back to front:
      object  x  y  z  width  depth  height
      crate   0  0  0      1      1       1

    Objects in cycles: none

    Cuts: none

    Cuts for characters: none

    For a 1x1x2 character at x=-0.999 y=0 z=1:
      last piece that it hides: crate
      pieces to move after it: none

    """
}

test "--at only adds a last section, or a last field" {
  expect output("--walkable -c 1x1x2 -c 2x1x2 --at 1.5,1.25,0 -f json", rail_and_post)
    == rail_in_two_json + `,"character_at":{"slot":2,"moved":[]}}` + "\n"

  expect output("--walkable --at -0,20.100,0", rail_and_post) == rail_in_two + """

    For a 1x1x2 character at x=0 y=20.1 z=0:
      last piece that it hides: none
      pieces to move after it: none

    """
}

test "a position where the character can't stand gets no answer" {
  (input, position, problem) = each(
    ("crate 0 0 0 1 1 1\n", "-1,0,1", "has nothing to stand on"),
    ("", "0,0,-1", "has nothing to stand on"),
    (rail_and_post, "1.001,0,0", "shares space with post"),
    // It's in the air, and inside both.
    (rail_and_post, "1.5,0,1", "shares space with rail"),
    // The top of the post's lower piece is nothing to stand on.
    (pinwheel, "1,0,1", "shares space with post"),
  )

  expect run("--walkable --at {position} -f {each("text", "json", "svg")}", input)
    == refused("the character {problem}", exit_code: 2)
}
