// Objects that are marked `whole`, and the scenes that are refused for them.
import server/scenarios
import /src/main { output, pinwheel, rail_and_post, refused, run }

with scenarios

const marked_rail_and_post = "rail 1 0 2 1 4 1 whole\npost 2 0 0 1 1 5\n"

const row_of_crates = """
  beam 0 1 0 6 1 1
  post 4 0 0 1 1 3 whole
  rail 0 0 1 1 3 1 whole
  crate1 1 0 1 1 1 2
  crate2 2 0 1 1 1 1
  crate3 3 0 1 1 1 2
  """

fn all_marked(input: Str) -> Text { input.replace("\n", " whole\n") }

test "a cycle's one plain object is cut in place of its marked ones" {
  input = "beam 0 1 3 3 1 1 whole\npost 1 0 0 1 1 6\nrail 0 0 4 1 3 1 whole\n"
  expect output("", input) == """
    Drawing order, back to front:
      object  x  y  z  width  depth  height
      post    1  0  0      1      1       4  piece 1 of 2
      beam    0  1  3      3      1       1
      rail    0  0  4      1      3       1
      post    1  0  4      1      1       2  piece 2 of 2

    Objects in cycles:
      beam, post, rail

    Cuts:
      post at z=4, because post hides rail hides beam hides post

    Further cuts for a 1x1x2 character: none

    """
}

test "it's cut again for a second cycle" {
  input = """
    beam 0 1 0 9 1 1
    post1 1 0 0 1 1 3 whole
    rail1 0 0 1 1 3 1 whole
    post2 5 0 0 1 1 3 whole
    rail2 4 0 1 1 3 1 whole
    """

  expect output("", input) == """
    Drawing order, back to front:
      object  x  y  z  width  depth  height
      beam    0  1  0      1      1       1  piece 1 of 3
      rail1   0  0  1      1      3       1
      post1   1  0  0      1      1       3
      beam    1  1  0      4      1       1  piece 2 of 3
      rail2   4  0  1      1      3       1
      post2   5  0  0      1      1       3
      beam    5  1  0      4      1       1  piece 3 of 3

    Objects in cycles:
      beam, post1, rail1, post2, rail2

    Cuts:
      beam at x=5, because beam hides post2 hides rail2 hides beam
      beam (its piece 0 1 0 5 1 1) at x=1, because beam hides post1 hides rail1 hides beam

    Further cuts for a 1x1x2 character: none

    """
}

test "JSON doesn't show the marks, and `is_whole` is still about the box that's cut" {
  input = "beam 0 1 0 3 1 1\npost 1 0 0 1 1 3 whole  # it has a flag\nrail 0 0 1 1 3 1 whole\n"
  expected = [
    `{"order":[`,
    `{"object":"beam","box":{"x":0,"y":1,"z":0,"width":1,"depth":1,"height":1},"piece":1,"pieces":2},`,
    `{"object":"rail","box":{"x":0,"y":0,"z":1,"width":1,"depth":3,"height":1},"piece":1,"pieces":1},`,
    `{"object":"post","box":{"x":1,"y":0,"z":0,"width":1,"depth":1,"height":3},"piece":1,"pieces":1},`,
    `{"object":"beam","box":{"x":1,"y":1,"z":0,"width":2,"depth":1,"height":1},"piece":2,"pieces":2}],`,
    `"cycles":[["beam","post","rail"]],`,
    `"cuts":[{"cut":{"object":"beam","box":{"x":0,"y":1,"z":0,"width":3,"depth":1,"height":1},`,
    `"is_whole":true,"axis":"x","at":1},"cycle":["beam","post","rail"]}],`,
    `"character":"1x1x2","further_cuts":[]}`,
    "\n",
  ].join("")

  expect output("-f json", input) == expected
}

test "a further cut spares a marked object" {
  expect output("", marked_rail_and_post) == """
    Drawing order, back to front:
      object  x  y  z  width  depth  height
      rail    1  0  2      1      4       1
      post    2  0  0      1      1       5

    Objects in cycles: none

    Cuts: none

    Further cuts for a 1x1x2 character:
      post at z=2
        when it stands at 1<x<2 1<=y<2 z=0, where 0<x-y<1

    """
}

test "that may take two cuts, one of them along the face of an object that's far away" {
  input = """
    beam 1 4 7 11 1 1 whole
    post 9 2 2 2 1 13 whole
    rail 1 -4 10 2 12 1 whole
    mast 6 0 5 1 3 9
    tower 90 0 0 1 1 13
    """

  expect output("", input) == """
    Drawing order, back to front:
      object   x   y   z  width  depth  height
      rail     1  -4  10      2     12       1
      mast     6   0   5      1      3       9
      post     9   2   2      2      1      13
      beam     1   4   7     11      1       1
      tower   90   0   0      1      1      13

    Objects in cycles: none

    Cuts: none

    Further cuts for a 1x1x2 character:
      mast at z=8, and mast (its piece 6 0 8 1 3 6) at z=13
        when it stands at 0<x<3 3<y<5 z=8

    """
}

test "--walkable spares a marked object, and --at goes by the other's pieces" {
  expect output("--walkable --at 1.5,1.25,0", marked_rail_and_post) == """
    Drawing order, back to front:
      object  x  y  z  width  depth  height
      post    2  0  0      1      1       2  piece 1 of 2
      rail    1  0  2      1      4       1
      post    2  0  2      1      1       3  piece 2 of 2

    Objects in cycles: none

    Cuts: none

    Cuts for characters:
      post at z=2, for a 1x1x2 character

    For a 1x1x2 character at x=1.5 y=1.25 z=0:
      last piece that it hides: post (piece 1 of 2)
      pieces to move after it: none

    """
}

test "--walkable cuts a handrail along the face of a marked fence" {
  expect output("--walkable", "fence 8 9 0 5 1 1 whole\nhandrail 8 7 1 1 4 1\n") == """
    Drawing order, back to front:
      object    x  y  z  width  depth  height
      handrail  8  7  1      1      2       1  piece 1 of 2
      fence     8  9  0      5      1       1
      handrail  8  9  1      1      2       1  piece 2 of 2

    Objects in cycles: none

    Cuts: none

    Cuts for characters:
      handrail at y=9, for a 1x1x2 character

    """
}

test "the beam is cut for a cycle through a row of crates" {
  expect output("", row_of_crates) == """
    Drawing order, back to front:
      object  x  y  z  width  depth  height
      beam    0  1  0      1      1       1  piece 1 of 2
      rail    0  0  1      1      3       1
      crate1  1  0  1      1      1       2
      crate2  2  0  1      1      1       1
      crate3  3  0  1      1      1       2
      post    4  0  0      1      1       3
      beam    1  1  0      5      1       1  piece 2 of 2

    Objects in cycles:
      beam, post, rail, crate1, crate2, crate3

    Cuts:
      beam at x=1, because beam hides post hides crate3 hides crate2 hides crate1 hides rail hides beam

    Further cuts for a 1x1x2 character: none

    """
}

test "with the beam marked too, the row is refused at the rail's line" {
  expect run("", row_of_crates.replace("6 1 1", "6 1 1 whole")) == refused(
    "line 3: rail can't be kept whole, because rail hides beam hides post hides crate3 hides crate2 hides crate1 hides rail"
  )
}

test "an object that's named `whole` isn't marked by that, nor by a comment" {
  input = """
    whole 2 7 0 4 1 1  # whole
    flagpole 3 6 0 1 1 4 whole
    awning 2 5 1 1 4 1 whole
    well 30 20 0 2 2 1 whole
    """

  expect output("", input) == """
    Drawing order, back to front:
      object     x   y  z  width  depth  height
      whole      2   7  0      1      1       1  piece 1 of 2
      awning     2   5  1      1      4       1
      flagpole   3   6  0      1      1       4
      whole      3   7  0      3      1       1  piece 2 of 2
      well      30  20  0      2      2       1

    Objects in cycles:
      whole, flagpole, awning

    Cuts:
      whole at x=3, because whole hides flagpole hides awning hides whole

    Further cuts for a 1x1x2 character: none

    """
}

test "a mark that spares nothing changes nothing, in any format" {
  options = "{each("", "--walkable")} -f {each("text", "json", "svg")}"
  expect output(options, pinwheel + "well 30 20 0 2 2 1 whole")
    == output(options, pinwheel + "well 30 20 0 2 2 1")
}

test "a cycle of marked objects is refused, at the last of them" {
  options = each("", "-f json", "-f svg", "--walkable", "--walkable --at 1,0,0")
  expect run(options, all_marked(pinwheel))
    == refused("line 3: rail can't be kept whole, because rail hides beam hides post hides rail")
}

test "marked objects that catch the character between them are refused" {
  (options, why) = each(
    ("", "needs it cut when it stands at 1<x<2 1<=y<2 z=0, where 0<x-y<1"),
    ("--walkable -c 1x1x3 -c 1x1x2", "hides post hides rail hides the character"),
  )

  input = all_marked(rail_and_post)
  expect run(options, input)
    == refused("line 2: post can't be kept whole, because a 1x1x2 character {why}")

  expect run("-c 1x1x3", input) == run("-c 1x1x3", rail_and_post)
}

test "marks are judged last, for the scene alone and then for the character" {
  far_rail_and_post = all_marked("bar 21 0 2 1 4 1\npole 22 0 0 1 1 5\n")
  (input, start) = each(
    (all_marked(pinwheel) + "nonsense", "line 4: expected"),
    (all_marked(pinwheel) + "bird 1 0 2 1 1 1", "line 4: bird shares space"),
    (far_rail_and_post + all_marked(pinwheel), "line 5: rail can't"),
    (far_rail_and_post + all_marked(rail_and_post), "line 2: pole can't"),
    (all_marked(rail_and_post) + far_rail_and_post, "line 2: post can't"),
  )

  ended = run(each("", "--walkable"), input)
  expect ended.exit_code == 1 and ended.stderr.starts_with("isosort: {start}")
}

test "a line further down can save the marks, by keeping the character out" {
  input = all_marked(rail_and_post) + "crate 1 1 0 1 1 1"
  expect run(each("", "--walkable"), input).exit_code == 0
}
