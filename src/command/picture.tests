// The picture that --format svg paints.
import server/scenarios
import /src/main { output, pinwheel, rail_and_post, titles_in }

with scenarios

// Titles that come in a row are given once, after their count.
fn counted_titles_in(svg: Str) -> List<Text> {
  titles_in(svg).chunks_by(title => title).map(same => "{same.size} {same[0]}")
}

test "the picture of a box is its top and its two near sides, with x running down to the right" {
  expect output("-f svg", "hut 5 6 7 3 2 1\n") == """
    <svg xmlns="http://www.w3.org/2000/svg" viewBox="0 0 1020 720" stroke-width="1.00" stroke-linejoin="round">
    <polygon points="10.00,210.00 410.00,10.00 1010.00,310.00 610.00,510.00" fill="hsl(35,10%,84%)" stroke="#333"><title>hut</title></polygon>
    <polygon points="10.00,210.00 10.00,410.00 610.00,710.00 610.00,510.00" fill="hsl(35,10%,68%)" stroke="#333"><title>hut</title></polygon>
    <polygon points="1010.00,310.00 1010.00,510.00 610.00,710.00 610.00,510.00" fill="hsl(35,10%,52%)" stroke="#333"><title>hut</title></polygon>
    </svg>

    """
}

test "the picture has three faces for each piece, in order, and then the places" {
  svg = output("-f svg", pinwheel.replace("beam", "<b&m>"))
  expect counted_titles_in(svg) == [
    "3 post, piece 1 of 2",
    "3 &lt;b&amp;m&gt;",
    "3 rail",
    "3 post, piece 2 of 2",
    "4 a character here needs cuts: rail at y=1",
  ]
  expect output("-f svg", "").ends_with(">\n</svg>\n")
}

test "a character that XML forbids is replaced in the picture's titles" {
  name = each("hut\u{FFFE}", "hut\u{FFFF}")
  svg = output("-f svg", "{name} 0 0 0 1 1 1")
  expect not svg.contains(name) and svg.count("<title>hut\u{FFFD}</title>") == 3
}

test "the picture shows a place between cells" {
  svg = output("-f svg", rail_and_post)
  expect svg.count("<title>a character here needs cuts: rail at y=1</title>") == 4
}

test "the picture of a walkable scene colors what's cut for a character, and shows no places" {
  svg = output("--walkable -f svg", rail_and_post)
  expect titles_in(svg)
    == ["rail, piece 1 of 2", "post", "rail, piece 2 of 2"].flat_map(it => List.filled(3, "{it}"))
  expect svg.count("hsl(40,65%") == 6 and svg.count("hsl(35,10%") == 3
}

test "the picture of a frame has the character in red, and then the pieces that move" {
  input =
    "shed 0 0 0 2 2 2\nfence 0 4 0 9 1 1\nsign 1 5 0 1 1 2\nbarrel 6 1 0 1 1 1\nwell 9 6 0 1 1 1"
  svg = output("--walkable --at 6.5,2.5,0 -f svg", input)
  expect counted_titles_in(svg)
    == ["3 shed", "3 barrel", "3 a 1x1x2 character", "3 fence", "3 sign", "3 well"]
  expect svg.lines().all(line => line.contains("hsl(0,") == line.contains("character"))
}

test "the character is painted between cells, however far out it is" {
  (input, position) = each(
    ("crate 0 0 0 1 1 1", "0.5,-0.25,1"),
    ("crate 999999999999999 -999999999999999 0 1 1 1", "999999999999999.5,-999999999999999.25,1"),
  )

  // The picture is 5.5 steps wide and 7.75 high. These are the tops of the crate and the character.
  svg = output("--walkable --at {position} -f svg", input)
  points = svg.lines().filter_map(line => line.cut_text(`points="`).1?.cut('"').0)
  expect svg.contains(`viewBox="0 0 730 1020"`)
  expect points[0] == "10.00,622.90 268.06,493.87 526.13,622.90 268.06,751.94"
  expect points[3] == "203.55,139.03 461.61,10.00 719.68,139.03 461.61,268.06"
}
