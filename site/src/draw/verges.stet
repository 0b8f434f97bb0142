// The watched shrew's verdicts, as rows of small signs on the banks of each stretch that it keeps.
// There they hide no leaf that's in the way, and can still be seen when a path is buried.
import gpu
import graphics { RenderPass }
import shading { Quad, Rgb, Rgba, Vec2, srgb, transparent, vec2 }
import ../curve { Curve, Piece }
import ../routes { cover_count }
import ../shrew { Shrew }
import ../territory { plant_reach }
import ../trip { half_width }
import ../upkeep { Verdict }
import ./shapes { limb, paint, seen_facing }
import ./sight { Sight }

// A sign and its dark rim fit within this radius.
const radius: F32 = 0.85
const rim: F32 = 0.16
const ink = srgb(0x1a0c06)

// How far a sign is from the middle of its path, and about how far from the next sign.
const aside: F32 = half_width + radius + 0.05
const spacing: F32 = 2.1

// These match the key in style.css, and are bright enough to show in the shade.
table color_of(verdict: Verdict) -> Rgb {
  :on_trial   => srgb(0xffe84a) * 1.5
  :needed     => srgb(0xffffff) * 1.5
  :too_costly => srgb(0xff5ad2) * 1.5
  :worth_it   => srgb(0x6ee878) * 1.5
}

pub data Sign { at: Vec2, along: Vec2, verdict: Verdict }

// A stretch that's hemmed in by others has no banks. Its signs go on the path, under any leaves.
pub data Signs { on_banks: List<Sign> = [], on_paths: List<Sign> = [] }

pub fn Signs.new(watched: Shrew, shrews: [Shrew], now: Int) -> Signs {
  var signs = Signs {}
  (land, paths) = (watched.territory, paths_around(watched.territory.center, shrews))
  plants = land.spots[..cover_count]
  for (stretch, verdict) in watched.verdicts(now) {
    curve = land.stretches[stretch].curve
    beside = on_banks(curve, verdict, paths)
    in_open =
      beside.filter(sign => plants.all(plant => (plant.at - sign.at).length() > plant_reach))
    signs.on_banks.extend(if in_open.is_empty() { beside } else { in_open })
    if beside.is_empty() { signs.on_paths.extend(row_along(curve, verdict, 0)) }
  }

  signs
}

// The paths that are kept or being opened, in a territory and those next to it.
fn paths_around(center: Vec2, shrews: [Shrew]) -> List<Piece> {
  var pieces = List<Piece>()
  for shrew in shrews {
    if (shrew.territory.center - center).length() > 80 { continue }
    for stretch, line in shrew.territory.stretches {
      is_on_it = shrew.activity is :walking(trip) and trip.leg.stretch == stretch
      if is_on_it or shrew.network.has(stretch) { pieces.append(line.curve.pieces(12)) }
    }
  }

  pieces
}

fn on_banks(curve: Curve, verdict: Verdict, paths: [Piece]) -> List<Sign> {
  (middle, reach) = (curve.at(0.5), curve.length() / 2 + 10)
  near = paths.filter(piece => (piece.from - middle).length() < reach)
  (row_along(curve, verdict, aside) + row_along(curve, verdict, -aside)).filter(sign => {
    near.all(piece => limb(sign.at, piece.from, piece.to, half_width, half_width) >= radius)
  })
}

fn row_along(curve: Curve, verdict: Verdict, offset: F32) -> List<Sign> {
  count = (curve.length() / spacing).to_int_clamped(1, 99)
  List.filled_by(count, k => {
    t = (F32(k) + 0.5) / F32(count)
    along = curve.direction(t)
    Sign { at: curve.at(t) + along.perpendicular() * offset, along, verdict }
  })
}

// From far away they couldn't be read, and the blue line is drawn wider than its path.
pub fn draw(edit pass: RenderPass, signs: [Sign], sight: Sight) {
  if signs.is_empty() or sight.pixel > 1 { return }
  pass.draw_quads(
    gpu.Buffer.of(signs),
    :premultiplied,
    sign => Quad.square(sign.at, radius * 1.2),
    (pixel, sign) => sign.color_at(pixel.position_2d() - sign.at, sight),
  )
}

fn Sign.color_at(self, at: Vec2, sight: Sight) -> Rgba {
  outside = @outline(seen_facing(at, @along))
  rimmed = paint(transparent, ink, sight.coverage(outside - rim))
  paint(rimmed, color_of(@verdict), sight.coverage(outside))
}

// The signs are a ring, a diamond, a cross and a dash.
fn Sign.outline(self, at: Vec2) -> F32 {
  folded = vec2(at.x.abs(), at.y.abs())
  match @verdict {
    :on_trial => (at.length() - 0.53).abs() - 0.15
    :needed => (folded.x + folded.y - 0.62) * 0.707
    :too_costly => limb(folded, Vec2.zero(), vec2(0.39, 0.39), 0.13, 0.13)
    :worth_it => limb(folded, Vec2.zero(), vec2(0.53, 0), 0.15, 0.15)
  }
}
