// What the tests of several modules share.
import random
import shading { Vec2, vec2 }
import ./curve { Curve, Span }
import ./litter { Depth, Litter }
import ./territory { Territory, den, refuge }

// Ground that's big enough for one territory, and evenly covered.
pub fn even_litter(depth: Depth) -> Litter { Litter(112, 88, List.filled(112 * 88, depth), 1000) }

// A straight span along the middle of row 20, from column 10 to column 20.
pub fn straight_span() -> Span {
  curve = Curve(vec2(10.5, 20.5), vec2(1, 0), vec2(20.5, 20.5), vec2(1, 0))
  Span { stretch: 0, curve, from: 0, to: 1, steps: 40 }
}

pub fn land_all(edit litter: Litter) {
  var rng = random.new(1)
  while not litter.flights.is_empty() { litter.settle(edit rng) }
}

pub fn drop_leaf(edit litter: Litter, at: Vec2) {
  litter.shed(litter.cell_at(at), litter.cell_at(at))
  land_all(edit litter)
}

// Whether a shrew could be seen to run in under a plant's leaves, where it has no way to stop.
pub fn passes_under_cover(land: Territory) -> Bool {
  for line in land.stretches {
    for cover in [den, refuge] {
      if line.from == cover or line.to == cover { continue }
      points = List.filled_by(line.steps + 1, step => line.curve.at(F32(step) / F32(line.steps)))
      if points.any(point => (point - land.spots[cover].at).length() < 4) { return true }
    }
  }

  false
}
