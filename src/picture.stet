// Paints a report's pieces in their order, as SVG. Whole objects are gray, each split object has a
// color, and the places that need further cuts have red patches on top of everything. A walkable
// scene has no such places, but may have the character in red, in its turn.
import markup
import ./character { Character }
import ./figure { Figure }
import ./frame { Frame }
import ./report { Bounds, PlainEnding, Report, ReportedPiece, ReportedPlace, WalkableEnding }

// The picture's longer side, and the space around it, in pixels.
const extent = 1000.0
const margin = 10.0

const faces_per_box = 3

// A point on screen, in steps of half a floor tile's height. Tiles are twice as wide as they're
// high.
data ScreenPoint { across: Int, down: Int }

fn project(x: Int, y: Int, z: Int) -> ScreenPoint {
  ScreenPoint { across: 2 * (x - y), down: x + y - 2 * z }
}

// `nudge` moves every corner, in thousandths of a step. The corners themselves are too large for
// such units.
data Shape {
  title: Text,
  corners: List<ScreenPoint>,
  fill: Text,
  stroke: Text,
  nudge: ScreenPoint = ScreenPoint { across: 0, down: 0 },
}

pub fn write<Ending: Painted>(report: Report<Ending>) -> Text {
  svg(report.ending.value.add_to(paint(report.order))).xml()
}

// A report's ending, which adds its own shapes to those of the pieces.
pub trait Painted { add_to(self, take shapes: List<Shape>) -> List<Shape> }

pub PlainEnding is Painted {
  fn add_to(self, take shapes: List<Shape>) -> List<Shape> {
    for further in @further_cuts {
      cuts = further.cuts.map(cut => "{cut.object} at {cut.axis.name}={cut.at}").join(", and ")
      for place in further.places {
        shapes.append(red_patches(place, @character, "a character here needs cuts: {cuts}"))
      }
    }

    shapes
  }
}

pub WalkableEnding is Painted {
  fn add_to(self, take shapes: List<Shape>) -> List<Shape> {
    placement = @character_at else return shapes
    character = @characters[0]
    figure = paint_figure(placement.position.figure(character), "a {character} character")
    in_frame(shapes, placement.frame.value, figure)
  }
}

fn in_frame(take pieces: List<Shape>, frame: Frame, take figure: List<Shape>) -> List<Shape> {
  moved = Set.of(frame.moved)
  var before = List<Shape>(), after = figure
  for at, shape in take pieces {
    turn = at / faces_per_box
    if turn < frame.slot and not moved.has(turn) { before.push(shape) } else { after.push(shape) }
  }

  before + after
}

fn paint_figure(figure: Figure, title: Str) -> List<Shape> {
  nudge = project(1000 * figure.x_part / figure.scale, 1000 * figure.y_part / figure.scale, 0)
  faces(Bounds(figure.box)).map(((corners, lightness)) => {
    Shape { title, corners, fill: "hsl(0,85%,{lightness - 20}%)", stroke: "#b00", nudge }
  })
}

fn paint(order: [ReportedPiece]) -> List<Shape> {
  var shapes = List<Shape>(), hues = Map<Text, Int>()
  for piece in order {
    var title = piece.object, tint = "35,10%"
    if piece.pieces > 1 {
      next_hue = 40 + hues.size * 107 % 260  // This keeps away from red.
      title = "{piece.object}, piece {piece.piece} of {piece.pieces}"
      tint = "{hues.get_or_insert(piece.object, next_hue)},65%"
    }

    for (corners, lightness) in faces(piece.box) {
      shapes.push(Shape { title, corners, fill: "hsl({tint},{lightness}%)", stroke: "#333" })
    }
  }

  shapes
}

// The top and the two sides that face the viewer, each with its lightness in percent.
fn faces(box: Bounds) -> List<(List<ScreenPoint>, Int)> {
  Bounds { x, y, z, width, depth, height } = box
  (x_end, y_end, top) = (x + width, y + depth, z + height)
  nearest = project(x_end, y_end, top)
  [
    ([project(x, y_end, top), project(x, y, top), project(x_end, y, top), nearest], 84),
    ([project(x, y_end, top), project(x, y_end, z), project(x_end, y_end, z), nearest], 68),
    ([project(x_end, y, top), project(x_end, y, z), project(x_end, y_end, z), nearest], 52),
  ]
}

// A place is often behind something, so a patch on the ground alone would seem to be on top of it.
// A ghost of the character, standing at the place's far corner, shows where it really is. The
// patches are the same whether or not the ends of the place's ranges are included.
fn red_patches(place: ReportedPlace, character: Character, title: Str) -> List<Shape> {
  ghost = Bounds(character.at(place.x.first, place.y.first, place.z))
  ground = Shape { title, corners: footprints(place, character), fill: "#e0202080", stroke: "#b00" }
  [ground] + faces(ghost)
    .map(((corners, _)) => Shape { title, corners, fill: "#e0202030", stroke: "#b00" })
}

// The ground that the character covers as it moves around a place.
fn footprints(place: ReportedPlace, character: Character) -> List<ScreenPoint> {
  (x, x_end) = (place.x.first, place.x.last + character.width)
  (y, y_end) = (place.y.first, place.y.last + character.depth)
  (least, most) = if place.x_minus_y is some(slant) {
    (slant.first - character.depth, slant.last + character.width)
  } else {
    (x - y_end, x_end - y)
  }

  [
    (x, y),
    (y + most, y),
    (x_end, x_end - most),
    (x_end, y_end),
    (y_end + least, y_end),
    (x, x - least),
  ].map(corner => project(corner.0, corner.1, place.z))
}

fn svg(shapes: [Shape]) -> Html {
  (across, down) =
    (Dimension(shapes, point => point.across), Dimension(shapes, point => point.down))
  scale = extent / max(across.size, down.size)

  // In a large scene, lines of the usual width would cover the faces.
  line_width = min(1.0, 60.0 / F64(shapes.size).sqrt())

  var polygons = List<Html>()
  for shape in shapes {
    points = shape.corners
      .map(corner => {
        x = across.pixels(corner.across, shape.nudge.across, scale)
        y = down.pixels(corner.down, shape.nudge.down, scale)
        "{x},{y}"
      })
      .join(" ")
    polygons.push("""
      <polygon points="{points}" fill="{shape.fill}" stroke="{shape.stroke}"><title>{shape.title}</title></polygon>

      """)
  }

  size = [across, down].map(side => (side.size * scale + 2.0 * margin).to_fixed(0))
  """
    <svg xmlns="http://www.w3.org/2000/svg" viewBox="0 0 {size[0]} {size[1]}" stroke-width="{line_width.to_fixed(2)}" stroke-linejoin="round">
    {polygons}</svg>

    """
}

// The picture's width or height, in steps. It begins `start` steps after `origin`, which is kept
// whole so that a scene far from zero loses nothing to rounding.
data Dimension { origin: Int, start: F64, size: F64 }

// An empty picture is one step each way.
fn Dimension.new(shapes: [Shape], along: fn(ScreenPoint) -> Int) -> Dimension {
  origin = shapes.flat_map(shape => shape.corners.map(along)).min()
    else return Dimension { origin: 0, start: 0.0, size: 1.0 }

  var least = F64.infinity(), most = -F64.infinity()
  for shape in shapes {
    for corner in shape.corners {
      offset = steps(along(corner) - origin, along(shape.nudge))
      least = min(least, offset)
      most = max(most, offset)
    }
  }

  Dimension { origin, start: least, size: most - least }
}

fn Dimension.pixels(self, at: Int, nudge: Int, scale: F64) -> Text {
  (margin + (steps(at - @origin, nudge) - @start) * scale).to_fixed(2)
}

fn steps(whole: Int, thousandths: Int) -> F64 { F64(whole) + F64(thousandths) / 1000.0 }
