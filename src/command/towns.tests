// Small towns with long fences. The scripts in test/ time large ones.
import server/scenarios
import /src/main { output }

with scenarios

test "a town with a long fence in each street needs no cuts" {
  input = """
    house-0-0 0 0 0 4 4 6
    house-1-0 5 0 0 4 4 6
    fence-0 0 6 0 10 1 1
    house-0-1 0 8 0 4 4 6
    house-1-1 5 8 0 4 4 6
    fence-1 0 14 0 10 1 1
    """

  expect output("", input) == """
    Drawing order, back to front:
      object     x   y  z  width  depth  height
      house-0-0  0   0  0      4      4       6
      house-1-0  5   0  0      4      4       6
      fence-0    0   6  0     10      1       1
      house-0-1  0   8  0      4      4       6
      house-1-1  5   8  0      4      4       6
      fence-1    0  14  0     10      1       1

    Objects in cycles: none

    Cuts: none

    Further cuts for a 1x1x2 character: none

    """
}

test "nor does one whose streets run along y, for a character behind a fence" {
  input = """
    house-0-0 0 0 0 4 4 6
    house-1-0 0 5 0 4 4 6
    fence-0 6 0 0 1 10 1
    house-0-1 8 0 0 4 4 6
    house-1-1 8 5 0 4 4 6
    fence-1 14 0 0 1 10 1
    """

  expect output("--walkable --at 4.5,4.75,0", input) == """
    Drawing order, back to front:
      object      x  y  z  width  depth  height
      house-0-0   0  0  0      4      4       6
      house-1-0   0  5  0      4      4       6
      fence-0     6  0  0      1     10       1
      house-0-1   8  0  0      4      4       6
      house-1-1   8  5  0      4      4       6
      fence-1    14  0  0      1     10       1

    Objects in cycles: none

    Cuts: none

    Cuts for characters: none

    For a 1x1x2 character at x=4.5 y=4.75 z=0:
      last piece that it hides: house-1-0
      pieces to move after it: none

    """
}

const fence_and_handrail =
  "house 0 0 0 4 4 6\nfence 0 6 0 1580 1 1 whole\nhandrail 1500 4 1 1 4 1\n"

test "a place is found at the far end of a long fence" {
  expect output("", fence_and_handrail) == """
    Drawing order, back to front:
      object       x  y  z  width  depth  height
      house        0  0  0      4      4       6
      fence        0  6  0   1580      1       1
      handrail  1500  4  1      1      4       1

    Objects in cycles: none

    Cuts: none

    Further cuts for a 1x1x2 character:
      handrail at y=6
        when it stands at 1501<=x<1502 4<y<=5 z=0

    """
}

test "--walkable makes the cut for that place" {
  expect output("--walkable", fence_and_handrail) == """
    Drawing order, back to front:
      object       x  y  z  width  depth  height
      house        0  0  0      4      4       6
      fence        0  6  0   1580      1       1
      handrail  1500  4  1      1      2       1  piece 1 of 2
      handrail  1500  6  1      1      2       1  piece 2 of 2

    Objects in cycles: none

    Cuts: none

    Cuts for characters:
      handrail at y=6, for a 1x1x2 character

    """
}

const walled_street = """
  inn 0 0 0 4 4 6
  forge 5 0 0 4 4 6
  mill 10 0 0 4 4 6
  wall 0 4 0 15 1 3
  """

test "a wall that's built against the houses catches the character at each alley" {
  expect output("", walled_street) == """
    Drawing order, back to front:
      object   x  y  z  width  depth  height
      inn      0  0  0      4      4       6
      forge    5  0  0      4      4       6
      mill    10  0  0      4      4       6
      wall     0  4  0     15      1       3

    Objects in cycles: none

    Cuts: none

    Further cuts for a 1x1x2 character:
      wall at x=5
        when it stands at x=4 3<y<4 z=3
      mill at z=3
        when it stands at x=9 3<y<4 z=3

    """
}

test "--walkable cuts the houses there, and leaves the wall in one piece" {
  expect output("--walkable", walled_street) == """
    Drawing order, back to front:
      object   x  y  z  width  depth  height
      inn      0  0  0      4      4       6
      forge    5  0  0      4      4       3  piece 1 of 2
      mill    10  0  0      4      4       3  piece 1 of 2
      wall     0  4  0     15      1       3
      forge    5  0  3      4      4       3  piece 2 of 2
      mill    10  0  3      4      4       3  piece 2 of 2

    Objects in cycles: none

    Cuts: none

    Cuts for characters:
      forge at z=3, for a 1x1x2 character
      mill at z=3, for a 1x1x2 character

    """
}
