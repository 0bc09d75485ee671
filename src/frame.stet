// Says how to draw the character at one position.
import ./figure { Figure }
import ./order { Drawing }

// The character is drawn after the first `slot` pieces, except that those whose turns are in
// `moved` are put off until just after it.
pub data Frame { slot: Int, moved: List<Int> }

// Why the character can't stand somewhere. `object` is the first that it's inside.
pub type Misstep = inside(object: Int) | unsupported

pub fn compose(drawing: Drawing, figure: Figure) -> Frame {
  screen = drawing.screen
  if not figure.can_stand(screen) {
    inside = drawing.parts.pieces.filter(piece => figure.shares_space_with(piece.box))
    fail if inside.map(piece => piece.object).min() is some(object) {
      Misstep.inside(object)
    } else {
      Misstep.unsupported
    }
  }

  slot = if screen.boxes.find_last_where(box => figure.hides(box)) is some(last) {
    last + 1
  } else {
    0
  }

  var moved = Set<Int>()
  for turn in 0..slot {
    if figure.is_hidden_by(screen.boxes[turn])
        or not moved.is_empty() and screen.hidden_behind(turn).any(hidden => moved.has(hidden)) {
      _ = moved.add(turn)
    }
  }

  Frame { slot, moved: moved.keys() }
}
