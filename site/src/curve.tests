import shading { vec2 }

// It goes from (0, 0) to (12, 0) at a steady speed.
const line = Curve {
  start: vec2(0, 0),
  start_pull: vec2(4, 0),
  end_pull: vec2(8, 0),
  end: vec2(12, 0),
}

test "a curve's pieces join up from its start to its end" {
  expect line.pieces(4).map(piece => (piece.from.x, piece.to.x))
    == [(0, 3), (3, 6), (6, 9), (9, 12)]
  expect (line.length() - 12).abs() < 0.001
}

test "a curve only comes near a place at the joints between its pieces" {
  expect line.comes_within(0.5, vec2(2, 0)) and not line.comes_within(0.5, vec2(3, 0))
  expect line.comes_within(0.5, vec2(3, 0), pieces: 4)
  expect not line.comes_within(0.5, line.start) and not line.comes_within(0.5, line.end)
}
