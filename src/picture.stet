// Paints a report's pieces in their order, as SVG. Whole objects are gray, each split object has a
// color, and the places that need further cuts are marked in red on top of everything.
import markup
import ./character { Character }
import ./report { Bounds, Piece, Place, Report, WalkableReport }

// The picture's longer side, and the space around it, in pixels.
const extent = 1000.0
const margin = 10.0

// A point on screen, in steps of half a floor tile's height. Tiles are twice as wide as they're
// high.
data Point { across: Int, down: Int }

fn project(x: Int, y: Int, z: Int) -> Point { Point { across: 2 * (x - y), down: x + y - 2 * z } }

data Shape { title: Text, corners: List<Point>, fill: Text, stroke: Text }

pub fn write(report: Report) -> Text {
  var shapes = paint(report.order)
  for further in report.further_cuts {
    cuts = further.cuts.map(cut => "{cut.object} at {cut.axis.name}={cut.at}").join(", and ")
    for place in further.places {
      shapes.append(marker(place, report.character, "a character here needs cuts: {cuts}"))
    }
  }

  svg(shapes).xml()
}

pub fn write_walkable(report: WalkableReport) -> Text { svg(paint(report.order)).xml() }

fn paint(order: [Piece]) -> List<Shape> {
  var shapes = List<Shape>(), hues = Map<Text, Int>()
  for piece in order {
    var title = piece.object, tint = "35,10%"
    if piece.pieces > 1 {
      next_hue = 40 + hues.size * 107 % 260  // This keeps away from red.
      title = "{piece.object}, piece {piece.piece} of {piece.pieces}"
      tint = "{hues.get_or_insert(piece.object, next_hue)},65%"
    }

    for (corners, lightness) in faces(piece.box) {
      shapes.push(Shape { title, corners, fill: "hsl({tint},{lightness}%)", stroke: "#333" })
    }
  }

  shapes
}

// The top and the two sides that face the viewer, each with its lightness in percent.
fn faces(box: Bounds) -> List<(List<Point>, Int)> {
  Bounds { x, y, z, width, depth, height } = box
  (x_end, y_end, top) = (x + width, y + depth, z + height)
  nearest = project(x_end, y_end, top)
  [
    ([project(x, y_end, top), project(x, y, top), project(x_end, y, top), nearest], 84),
    ([project(x, y_end, top), project(x, y_end, z), project(x_end, y_end, z), nearest], 68),
    ([project(x_end, y, top), project(x_end, y, z), project(x_end, y_end, z), nearest], 52),
  ]
}

// A place is often behind something, so a mark on the ground alone would seem to be on top of that.
// A ghost of the character, standing at the place's far corner, shows where it really is. The
// marks are the same whether or not the ends of the place's ranges are included.
fn marker(place: Place, character: Character, title: Str) -> List<Shape> {
  ghost = Bounds(character.at(place.x.first, place.y.first, place.z))
  ground = Shape { title, corners: footprints(place, character), fill: "#e0202080", stroke: "#b00" }
  [ground] + faces(ghost)
    .map(((corners, _)) => Shape { title, corners, fill: "#e0202030", stroke: "#b00" })
}

// The ground that the character covers as it moves around a place.
fn footprints(place: Place, character: Character) -> List<Point> {
  (x, x_end) = (place.x.first, place.x.last + character.width)
  (y, y_end) = (place.y.first, place.y.last + character.depth)
  (least, most) = if place.x_minus_y is some(slant) {
    (slant.first - character.depth, slant.last + character.width)
  } else {
    (x - y_end, x_end - y)
  }

  [
    (x, y),
    (y + most, y),
    (x_end, x_end - most),
    (x_end, y_end),
    (y_end + least, y_end),
    (x, x - least),
  ].map(corner => project(corner.0, corner.1, place.z))
}

fn svg(shapes: [Shape]) -> Html {
  corners = shapes.flat_map(shape => shape.corners)
  (left, width) = start_and_size(corners.map(corner => corner.across))
  (top, height) = start_and_size(corners.map(corner => corner.down))
  scale = extent / F64(max(width, height))

  // In a large scene, lines of the usual width would cover the faces.
  line_width = min(1.0, 60.0 / F64(shapes.size).sqrt())

  var polygons = List<Html>()
  for shape in shapes {
    points = shape.corners
      .map(corner => "{pixels(corner.across - left, scale)},{pixels(corner.down - top, scale)}")
      .join(" ")
    polygons.push("""
      <polygon points="{points}" fill="{shape.fill}" stroke="{shape.stroke}"><title>{shape.title}</title></polygon>

      """)
  }

  size = [width, height].map(side => (F64(side) * scale + 2.0 * margin).to_fixed(0))
  """
    <svg xmlns="http://www.w3.org/2000/svg" viewBox="0 0 {size[0]} {size[1]}" stroke-width="{line_width.to_fixed(2)}" stroke-linejoin="round">
    {polygons}</svg>

    """
}

// An empty picture is one step each way.
fn start_and_size(values: [Int]) -> (Int, Int) {
  if values.min() is some(least) and values.max() is some(most) {
    (least, most - least)
  } else {
    (0, 1)
  }
}

fn pixels(steps: Int, scale: F64) -> Text { (margin + F64(steps) * scale).to_fixed(2) }
