// The places where the character needs further cuts, as they're listed without --walkable.
import server/scenarios
import /src/main { lines_under, output, rail_and_post, refused, run }

with scenarios

test "a place that's wholly between cells is listed" {
  expected_json = [
    `{"order":[`,
    `{"object":"rail","box":{"x":1,"y":0,"z":2,"width":1,"depth":4,"height":1},"piece":1,"pieces":1},`,
    `{"object":"post","box":{"x":2,"y":0,"z":0,"width":1,"depth":1,"height":5},"piece":1,"pieces":1}],`,
    `"cycles":[],"cuts":[],"character":"1x1x2","further_cuts":[{"cuts":[`,
    `{"object":"rail","box":{"x":1,"y":0,"z":2,"width":1,"depth":4,"height":1},`,
    `"is_whole":true,"axis":"y","at":1}],`,
    `"places":[{"x":{"first":1,"last":2,"includes_first":false,"includes_last":false},`,
    `"y":{"first":1,"last":2,"includes_first":true,"includes_last":false},`,
    `"x_minus_y":{"first":0,"last":1,"includes_first":false,"includes_last":false},"z":0}]}]}`,
    "\n",
  ].join("")

  expect output("", rail_and_post) == """
    Drawing order, back to front:
      object  x  y  z  width  depth  height
      rail    1  0  2      1      4       1
      post    2  0  0      1      1       5

    Objects in cycles: none

    Cuts: none

    Further cuts for a 1x1x2 character:
      rail at y=1
        when it stands at 1<x<2 1<=y<2 z=0, where 0<x-y<1

    """
  expect output("-f json", rail_and_post) == expected_json
  expect output("-c 1x1x3", rail_and_post)
    .ends_with("Cuts: none\n\nFurther cuts for a 1x1x3 character: none\n")
}

test "a place has just the ends and the sides that the scene gives it" {
  (input, cut, place) = each(
    // The character may touch the crate, but not share space with it.
    (rail_and_post + "crate 2 2 0 1 1 1", "rail at y=1", "1<x<2 y=1 z=0"),
    // It can stand on a sliver of the ledge, but not on its edge alone.
    (
      "rail 1 0 12 1 4 1\npost 2 0 10 1 1 5\nledge 2 2 9 1 1 1",
      "rail at y=1",
      "1<x<2 1<y<2 z=10, where 0<x-y<1",
    ),
    ("fence 8 9 0 5 1 1\nhandrail 8 7 1 1 4 1", "fence at x=9", "9<=x<10 7<y<=8 z=0"),
    (
      "rail -1000000000000000 999999999999996 2 1 4 1\npost -999999999999999 999999999999996 0 1 1 5",
      "rail at y=999999999999997",
      "-1000000000000000<x<-999999999999999 999999999999997<=y<999999999999998 z=0, "
        + "where -1999999999999997<x-y<-1999999999999996",
    ),
  )

  expect lines_under("Further cuts", output("", input)) == [cut, "when it stands at {place}"]
}

test "the character's size can be set, and a place can have a slanted side" {
  expect output("-c 2x2x8", "beam 0 4 0 12 4 4\nrail 0 0 4 4 12 4\n").ends_with("""
    Further cuts for a 2x2x8 character:
      rail at y=4
        when it stands at 4<=x<8 -2<y<=2 z=0, where 2<=x-y<6

    """)
  expect run("pinwheel --character 1x0x2").exit_code == 2
}

test "places are listed by position, whatever the order of the scene's lines" {
  lines = ["beam 0 1 0 9 1 1", "west 0 0 1 1 3 1", "east 4 0 1 1 3 1"]
  input = each(lines.join("\n"), lines.reversed().join("\n"))
  expect output("", input).ends_with("""
      west at y=1
        when it stands at 1<=x<2 -1<y<=0 z=0, where 1<=x-y<2
      east at y=1
        when it stands at 5<=x<6 -1<y<=0 z=0, where 5<=x-y<6

    """)
}

test "a character on a roof counts, though nothing leads up there" {
  input = """
    a 0 0 0 4 4 7
    b 5 0 0 4 4 8
    c 0 4 0 7 4 6
    """

  expect output("", input) == """
    Drawing order, back to front:
      object  x  y  z  width  depth  height
      a       0  0  0      4      4       7
      b       5  0  0      4      4       8
      c       0  4  0      7      4       6

    Objects in cycles: none

    Cuts: none

    Further cuts for a 1x1x2 character:
      b at z=6
        when it stands at x=4 3<y<4 z=6

    """
}

test "so does one at z=0 above a sunken floor" {
  input = "floor 0 0 -6 8 8 1\nrail 1 0 2 1 4 1 whole\npost 2 0 -5 1 1 10 whole\n"
  expect run("", input) == refused(
    "line 3: post can't be kept whole, because a 1x1x2 character needs it cut when it stands at 1<x<2 1<=y<2 z=0, where 0<x-y<1"
  )
}
