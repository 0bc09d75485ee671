// Who hides whom among the pieces of a drawing, which go by their turns in the drawing order.
import ./geometry { Cuboid }
import ./screen { Screen }
import ./standing { hides_earlier }

pub type Hiding {
  pub readonly screen: read Screen,
  // `hides[near]` has the pieces that `near` hides, in order.
  pub readonly hides: List<List<Int>>,
  // `hidden_by[far]` has the pieces that hide `far`, in order.
  pub readonly hidden_by: List<List<Int>>,
}
  claim are_the_hidden(@hides, @screen.boxes) and is_the_reverse(@hidden_by, @hides)

// This only lists the earlier boxes that each one hides, which in a drawing order are all of them.
pub fn Hiding.new(screen: Screen) -> Hiding {
  claim result.screen.boxes == screen.boxes

  hides = List.filled_by(screen.boxes.size, near => {
    var hidden = screen.hidden_behind(near)
    hidden.retain(far => far < near)
    hidden
  })

  hidden_by = reversed(hides)
  Hiding { screen, hides, hidden_by }
}

fn reversed(hides: [List<Int>]) -> List<List<Int>> {
  claim is_the_reverse(result, hides)

  var hidden_by = List.filled(hides.size, List<Int>())
  for near, hidden in hides {
    for at, next in hidden {
      invariant hidden_by.size == hides.size and every far, others in hidden_by {
        every other: Int {
          others.has(other)
            == (0 <= other < near and hides[other].has(far)
              or other == near and hidden[..at].has(far))
        }
      }

      hidden_by[next].push(near)
    }
  }

  hidden_by
}

// `hides` lists the earlier boxes that each box hides.
spec fn are_the_hidden(hides: [List<Int>], boxes: [Cuboid]) -> Bool {
  hides.size == boxes.size and every near, hidden in hides {
    every far: Int { hidden.has(far) == hides_earlier(boxes, near, far) }
  }
}

spec fn is_the_reverse(hidden_by: [List<Int>], hides: [List<Int>]) -> Bool {
  hidden_by.size == hides.size and every far, others in hidden_by {
    every near: Int {
      others.has(near) == (0 <= near < hides.size and hides[near].has(far))
    }
  }
}
