import ../helpers { plain_sight }
import ../woodland { Woodland }

fn distance_to(curve: Curve, at: Vec2) -> F32 {
  var least: F32 = 1000
  for k in 0..=100 { least = min(least, (curve.at(F32(k) / 100) - at).length()) }
  least
}

test "in the page's wood, every kept stretch has its verdict's sign, and none covers a path" {
  set_time_limit(240s)
  var wood = Woodland(1), verdicts = Set<Verdict>(), hemmed_in = 0
  for _ in 0..20 * 30 { wood.step() }
  for shrew in wood.shrews {
    signs = Signs(shrew, wood.shrews, wood.now)
    for (stretch, verdict) in shrew.verdicts(wood.now) {
      curve = shrew.territory.stretches[stretch].curve
      expect (signs.on_banks + signs.on_paths).any(sign => {
        sign.verdict == verdict and distance_to(curve, sign.at) < aside + 0.02
      })

      // This allows for a path's being measured in straight pieces.
      expect signs.on_banks.all(sign => distance_to(curve, sign.at) > half_width + radius - 0.1)
      verdicts.add(verdict)
    }

    if not signs.on_paths.is_empty() { hemmed_in += 1 }
  }

  expect verdicts.size == 4 and hemmed_in < 20
}

// Which places of a grid around a sign have its color. It runs the shader on the CPU.
fn shape_of(verdict: Verdict) -> List<Bool> {
  sight = plain_sight(0.001)
  sign = Sign { at: Vec2.zero(), along: vec2(1, 0), verdict }
  List.filled_by(41 * 41, k => {
    at = vec2(F32(k % 41 - 20), F32(k / 41 - 20)) * 0.05
    color = sign.color_at(at, sight)
    expect color.a == 0 or at.length() < radius + 0.01
    color.g > 0.1
  })
}

test "the four signs differ in shape, and not only in color" {
  shapes = Verdict.all.map(shape_of)
  for k, shape in shapes {
    for other in shapes[..k] {
      both = List.filled_by(shape.size, i => (shape[i], other[i]))
      expect 2 * both.count(pair => pair.0 != pair.1) > both.count(pair => pair.0 or pair.1)
    }
  }
}
