// A position that the user gives for the character's lowest corner.
import ./character { Body, Character, is_body }
import ./figure { Figure, body_of }
import ./scene { Coordinate, max_number }

type Thousandths = Decimal(3)
pub type FineCoordinate = Thousandths where -max_number * 1000 <= it.units <= max_number * 1000

pub data Position { x: FineCoordinate, y: FineCoordinate, z: Coordinate }

pub const origin = Position { x: 0, y: 0, z: 0 }

pub Position is Shown {
  fn text(self) -> Text { "{fine_text(@x)},{fine_text(@y)},{@z}" }
}

pub Position is FromText {
  misfit = "must be X,Y,Z, such as 1.5,2,0, each from -10^15 to 10^15. X and Y may have up to three decimal places, and Z is whole"

  fn read(text: Str) -> Position? {
    [x, y, z] = text.split(',').list() else return none
    Position { x: try parse_fine(x), y: try parse_fine(y), z: try Coordinate.of(try z.to_int()) }
  }
}

pub fn Position.figure(self, character: Character) -> Figure {
  claim is_at(body_of(result), character, self)

  Figure(character, @x.units, @y.units, @z, 1000)
}

pub fn fine_text(number: FineCoordinate) -> Text { number.text().without_trailing_zeros() }

// A Decimal would also take 1e3, .5 and 1.0000.
fn parse_fine(word: Str) -> FineCoordinate? {
  (whole, places) = word.cut('.')
  if whole.to_int() is none { return none }
  if places is some(digits) and (digits.size > 3 or digits.parse_digits(10) is none) { return none }
  FineCoordinate.of(try Thousandths.read(word))
}

// The body is the character, with its lowest corner at the position.
pub spec fn is_at(body: Body, character: Character, position: Position) -> Bool {
  is_body(character, body, position.z)
    and body.scale == 1000
    and 1000 * body.box.x.low + body.x_part == position.x.units
    and 1000 * body.box.y.low + body.y_part == position.y.units
}
