// The character at one position, which needn't be whole.
import ./character { Body, Character }
import ./geometry { Cuboid, Span }
import ./screen { Screen }

// A box on the grid, moved on by `x_part` / `scale` along x and `y_part` / `scale` along y.
pub data Figure { box: Cuboid, x_part: Int, y_part: Int, scale: Int }
  where 0 <= x_part < scale and 0 <= y_part < scale

// Here x and y are in units of 1 / `scale`, and z is in whole units.
pub fn Figure.new(character: Character, x: Int, y: Int, z: Int, scale: Int) -> Figure {
  require scale > 0

  Figure {
    box: character.at(x.floor_div(scale), y.floor_div(scale), z),
    x_part: x.floor_mod(scale),
    y_part: y.floor_mod(scale),
    scale,
  }
}

// Its box in units of 1 / `scale`.
pub fn Figure.fine_box(self) -> Cuboid { @box.scaled(@scale).moved(@x_part, @y_part) }

pub fn Figure.hides(self, box: Cuboid) -> Bool { @fine_box().hides(box.scaled(@scale)) }

pub fn Figure.is_hidden_by(self, box: Cuboid) -> Bool { box.scaled(@scale).hides(@fine_box()) }

pub fn Figure.shares_space_with(self, box: Cuboid) -> Bool {
  @is_over(box) and @box.z.overlaps(box.z)
}

fn Figure.is_over(self, box: Cuboid) -> Bool {
  (own, other) = (@fine_box(), box.scaled(@scale))
  own.x.overlaps(other.x) and own.y.overlaps(other.y)
}

// Whether it's on the ground or on top of one of the boxes, and isn't inside any.
pub fn Figure.can_stand(self, screen: Screen) -> Bool {
  z = @box.z.low
  nearby = screen.overlapping(@surroundings().outline())
  (z == 0 or nearby.any(id => screen.boxes[id].z.high == z and @is_over(screen.boxes[id])))
    and not nearby.any(id => @shares_space_with(screen.boxes[id]))
}

// A box on the grid that includes the figure, and the layer under its feet.
fn Figure.surroundings(self) -> Cuboid {
  Cuboid {
    x: Span { ..@box.x, high: @box.x.high + 1 },
    y: Span { ..@box.y, high: @box.y.high + 1 },
    z: Span { ..@box.z, low: @box.z.low - 1 },
  }
}

pub spec fn body_of(figure: Figure) -> Body {
  Body { box: figure.box, x_part: figure.x_part, y_part: figure.y_part, scale: figure.scale }
}
