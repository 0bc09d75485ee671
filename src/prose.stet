// Writes a report for a person to read.
import unicode
import ./broken_marks { BrokenMark }
import ./frame { Frame }
import ./position { Position, fine_text }
import ./report {
  Bounds, ForcedCut, FurtherCuts, Interval, PlainEnding, Report, ReportedCut, ReportedPiece,
  ReportedPlace, WalkableEnding,
}

pub fn write<Ending: Described>(report: Report<Ending>) -> Text {
  var sections: List<Text> = [
    order_table(report.order),
    section("Objects in cycles", report.cycles.map(names => names.join(", "))),
    section("Cuts", report.cuts.map(forced_text)),
  ]

  sections.append(report.ending.value.sections(report.order))
  sections.join("\n")
}

// A report's ending, which adds the last sections.
pub trait Described { sections(self, order: [ReportedPiece]) -> List<Text> }

pub PlainEnding is Described {
  fn sections(self, _order: [ReportedPiece]) -> List<Text> {
    [section("Further cuts for a {@character} character", @further_cuts.flat_map(further_lines))]
  }
}

pub WalkableEnding is Described {
  fn sections(self, order: [ReportedPiece]) -> List<Text> {
    lines = @character_cuts.map(it => "{cut_text(it.cut)}, for a {it.character} character")
    var sections: List<Text> = [section("Cuts for characters", lines)]
    if @character_at is some(placement) {
      title = "For a {@characters[0]} character at {position_text(placement.position)}"
      sections.push(section(title, frame_lines(placement.frame.value, order)))
    }

    sections
  }
}

pub fn write_refusal(broken: BrokenMark) -> Text {
  why = match broken.reason {
    :cycle(names) => cycle_text(names)
    :chain(character, names) =>
      "a {character} character hides {names.join(" hides ")} hides the character"
    :place(character, place) =>
      "a {character} character needs it cut when it stands at {place_text(place)}"
  }

  "{broken.name} can't be kept whole, because {why}"
}

fn section(title: Str, lines: [Text]) -> Text {
  if lines.is_empty() { return "{title}: none\n" }

  var text = "{title}:\n"
  for line in lines { text.add("  {line}\n") }
  text
}

fn order_table(order: [ReportedPiece]) -> Text {
  var rows = List<List<Text>>()
  if not order.is_empty() {
    rows.push(["object", "x", "y", "z", "width", "depth", "height"])
  }

  for piece in order {
    var row = [piece.object] + numbers(piece.box)
    if piece.pieces > 1 { row.push("piece {piece.piece} of {piece.pieces}") }
    rows.push(row)
  }

  aligned = unicode.format_table(rows, [:left, :right, :right, :right, :right, :right, :right])
  section("Drawing order, back to front", aligned.lines().map(line => copy line))
}

fn numbers(box: Bounds) -> List<Text> {
  [box.x, box.y, box.z, box.width, box.depth, box.height].map(number => "{number}")
}

fn cut_text(cut: ReportedCut) -> Text {
  piece = if cut.is_whole { "" } else { " (its piece {numbers(cut.box).join(" ")})" }
  "{cut.object}{piece} at {cut.axis.name}={cut.at}"
}

fn forced_text(forced: ForcedCut) -> Text {
  "{cut_text(forced.cut)}, because {cycle_text(forced.cycle)}"
}

fn cycle_text(names: [Text]) -> Text { "{names.join(" hides ")} hides {names[0]}" }

fn position_text(at: Position) -> Text { "x={fine_text(at.x)} y={fine_text(at.y)} z={at.z}" }

fn frame_lines(frame: Frame, order: [ReportedPiece]) -> List<Text> {
  last = if frame.slot == 0 { "none" } else { piece_text(order[frame.slot - 1]) }
  moved = frame.moved.map(turn => piece_text(order[turn]))
  [
    "last piece that it hides: {last}",
    "pieces to move after it: {if moved.is_empty() { "none" } else { moved.join(", ") }}",
  ]
}

fn piece_text(piece: ReportedPiece) -> Text {
  if piece.pieces == 1 { return piece.object }
  "{piece.object} (piece {piece.piece} of {piece.pieces})"
}

fn further_lines(further: FurtherCuts) -> List<Text> {
  [further.cuts.map(cut_text).join(", and ")]
    + further.places.map(place => "  when it stands at {place_text(place)}")
}

fn place_text(place: ReportedPlace) -> Text {
  position = "{interval_text("x", place.x)} {interval_text("y", place.y)} z={place.z}"
  slant = place.x_minus_y else return position
  "{position}, where {interval_text("x-y", slant)}"
}

fn interval_text(name: Str, interval: Interval) -> Text {
  Interval { first, last, includes_first, includes_last } = interval
  if first == last { return "{name}={first}" }
  "{first}{less_than(includes_first)}{name}{less_than(includes_last)}{last}"
}

fn less_than(or_equal: Bool) -> Str {
  if or_equal { "<=" } else { "<" }
}
