// What the tests of several modules share.
import random
import shading { Vec2, vec2 }
import ./curve { Curve, Span }
import ./litter { Depth, Litter }

// Ground that's big enough for one territory, and evenly covered.
pub fn even_litter(depth: Depth) -> Litter { Litter(112, 88, List.filled(112 * 88, depth), 1000) }

// A straight span along the middle of row 20, from column 10 to column 20.
pub fn straight_span() -> Span {
  curve = Curve(vec2(10.5, 20.5), vec2(1, 0), vec2(20.5, 20.5), vec2(1, 0))
  Span { curve, from: 0, to: 1, steps: 40 }
}

pub fn land_all(edit litter: Litter) {
  var rng = random.new(1)
  while not litter.flights.is_empty() { litter.settle(edit rng) }
}

pub fn drop_leaf(edit litter: Litter, at: Vec2) {
  litter.shed(litter.cell_at(at), litter.cell_at(at))
  land_all(edit litter)
}
