// The litter as it lies when the page opens. The paths that the shrews know have been swept, but
// the less a shrew minds them, the more stray leaves it has left lying.
import random { Rng }
import shading { Vec2, vec2 }
import ./curve { Span }
import ./litter { Depth, Litter, Side, deepest }
import ./shrew { Shrew }
import ./trip { half_width }

// A shrew that didn't mind at all would have a stray leaf for about this many steps of path.
const steps_per_stray = 65

type Ground { width: Side, depths: List<Depth> }

pub fn new(size: Vec2, shrews: [Shrew], on_trees: Size, edit rng: Rng) -> Litter {
  (width, height) = (size.x.to_int_clamped(1, 4096), size.y.to_int_clamped(1, 4096))

  // There are millions of cells, so one short run of random depths is repeated.
  pattern = List<Depth>.filled_by(10_007, _ => if rng.chance(0.25) { 3 } else { 2 })
  depths = List.filled_by(width * height, cell => pattern[cell % pattern.size])
  var ground = Ground { width, depths }
  for shrew in shrews {
    spans = shrew.network.kept().map(leg => shrew.territory.span(leg))
    for span in spans { ground.bank(span) }
    for span in spans { ground.bare(span) }
    for span in spans { ground.strew(span, 100 - shrew.temper.care, edit rng) }
  }

  Litter(width, height, take ground.depths, on_trees)
}

fn Ground.heap(edit self, at: Vec2) -> edit Depth {
  @depths[at.y.to_int_clamped(0, 4096) * @width + at.x.to_int_clamped(0, 4096)]
}

fn Ground.bank(edit self, span: Span) {
  for step in 0..span.steps by 3 {
    aside = span.heading(step).perpendicular() * 2.6
    for bank in [span.at(step) + aside, span.at(step) - aside] {
      edit heap = @heap(bank)
      if 0 < heap < deepest { heap += 1 }
    }
  }
}

fn Ground.bare(edit self, span: Span) {
  for step in 0..=span.steps by 2 {
    at = span.at(step)
    middle = vec2(at.x.floor() + 0.5, at.y.floor() + 0.5)
    for k in 0..9 {
      cell = middle + vec2(F32(k % 3 - 1), F32(k / 3 - 1))
      if (cell - at).length() < half_width + 0.05 { @heap(cell) = 0 }
    }
  }
}

// `neglect` runs from 0 to 100.
fn Ground.strew(edit self, span: Span, neglect: Int, edit rng: Rng) {
  for step in 1..span.steps {
    if rng.below(100 * steps_per_stray) < neglect { @heap(span.at(step)) = 1 }
  }
}
