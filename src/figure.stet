// The character at one position, which needn't be whole.
import ./character { Body, Character, is_behind, is_body, is_in_front, is_over, shares_space }
import ./geometry { Cuboid, Span, covers }
import ./screen { Screen }
import ./standing

// A box on the grid, moved on by `x_part` / `scale` along x and `y_part` / `scale` along y.
pub data Figure { box: Cuboid, x_part: Int, y_part: Int, scale: Int }
  where 0 <= x_part < scale and 0 <= y_part < scale

// Here x and y are in units of 1 / `scale`, and z is in whole units.
pub fn Figure.new(character: Character, x: Int, y: Int, z: Int, scale: Int) -> Figure {
  require scale > 0
  claim is_body(character, body_of(result), z) and result.scale == scale
  claim result.box.x.low * scale + result.x_part == x
    and result.box.y.low * scale + result.y_part == y

  Figure {
    box: character.at(x.floor_div(scale), y.floor_div(scale), z),
    x_part: x.floor_mod(scale),
    y_part: y.floor_mod(scale),
    scale,
  }
}

pub fn Figure.is_of(self, character: Character) -> Bool {
  claim result == is_body(character, body_of(self), @box.z.low)

  @box == character.at(@box.x.low, @box.y.low, @box.z.low)
}

// Its box in units of 1 / `scale`.
pub fn Figure.fine_box(self) -> Cuboid { @box.scaled(@scale).moved(@x_part, @y_part) }

pub fn Figure.hides(self, box: Cuboid) -> Bool {
  claim result == is_in_front(body_of(self), box)

  @fine_box().hides(box.scaled(@scale))
}

pub fn Figure.is_hidden_by(self, box: Cuboid) -> Bool {
  claim result == is_behind(body_of(self), box)

  box.scaled(@scale).hides(@fine_box())
}

pub fn Figure.shares_space_with(self, box: Cuboid) -> Bool {
  claim result == shares_space(body_of(self), box)

  @is_over(box) and @box.z.overlaps(box.z)
}

fn Figure.is_over(self, box: Cuboid) -> Bool {
  claim result == is_over(body_of(self), box)

  (own, other) = (@fine_box(), box.scaled(@scale))
  own.x.overlaps(other.x) and own.y.overlaps(other.y)
}

// Whether it's on the ground or on top of one of the boxes, and isn't inside any.
pub fn Figure.can_stand(self, screen: Screen) -> Bool {
  claim result == standing.can_stand(body_of(self), screen.boxes)

  z = @box.z.low
  nearby = screen.overlapping(@surroundings().outline())
  (z == 0 or nearby.any(id => screen.boxes[id].z.high == z and @is_over(screen.boxes[id])))
    and not nearby.any(id => @shares_space_with(screen.boxes[id]))
}

// A box on the grid that includes the figure, and the layer under its feet.
fn Figure.surroundings(self) -> Cuboid {
  claim every box: Cuboid {
    if is_over(body_of(self), box) and (box.z.high == @box.z.low or box.z.overlaps(@box.z)) {
      covers(result, box)
    }
  }

  Cuboid {
    x: Span { ..@box.x, high: @box.x.high + 1 },
    y: Span { ..@box.y, high: @box.y.high + 1 },
    z: Span { ..@box.z, low: @box.z.low - 1 },
  }
}

pub spec fn body_of(figure: Figure) -> Body {
  Body { box: figure.box, x_part: figure.x_part, y_part: figure.y_part, scale: figure.scale }
}
