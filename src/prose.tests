import ./report

test "a cut names its piece if the object was cut before, and the cuts for a place are one line" {
  box = Bounds { x: 0, y: -1, z: 2, width: 9, depth: 1, height: 1 }
  first = ReportedCut { object: "beam", box, is_whole: true, axis: :x, at: 5 }
  second = ReportedCut { ..first, box: Bounds { ..box, width: 5 }, is_whole: false, at: 2 }
  place = ReportedPlace {
    x: Interval { first: 1, last: 3, includes_first: true, includes_last: true },
    y: Interval { first: 0, last: 0, includes_first: true, includes_last: true },
    x_minus_y: none,
    z: 0,
  }

  expect further_lines(FurtherCuts { cuts: [first, second], places: [place] }) == [
    "beam at x=5, and beam (its piece 0 -1 2 5 1 1) at x=2",
    "  when it stands at 1<=x<=3 y=0 z=0",
  ]
}

test "each end of a range is included or left out" {
  (includes_first, includes_last, text) = each(
    (false, false, "-1<x-y<2"),
    (true, false, "-1<=x-y<2"),
    (false, true, "-1<x-y<=2"),
    (true, true, "-1<=x-y<=2"),
  )

  expect interval_text("x-y", Interval { first: -1, last: 2, includes_first, includes_last })
    == text
}

test "a piece that moves keeps its number" {
  box = Bounds { x: 0, y: 0, z: 0, width: 1, depth: 1, height: 1 }
  order = [("wall", 1, 2), ("sign", 1, 1), ("wall", 2, 2), ("well", 1, 1)].map(
    ((object, piece, pieces)) => ReportedPiece { object, box, piece, pieces }
  )
  expect frame_lines(Frame { slot: 4, moved: [1, 2] }, order[..])
    == ["last piece that it hides: well", "pieces to move after it: sign, wall (piece 2 of 2)"]
}
