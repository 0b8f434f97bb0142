// Soft-edged bands of color that follow the curves of paths.
import gpu
import graphics { RenderPass }
import shading { Rgba, mix, smoothstep }
import ../curve { Curve, Span }
import ./sight { Sight }

const segments = 10

// `softness` is the share of its half width over which it fades out.
pub data Ribbon { curve: Curve, from: F32, to: F32, half_width: F32, softness: F32, color: Rgba }

pub fn Ribbon.along(span: Span, half_width: F32, softness: F32, color: Rgba) -> Ribbon {
  Ribbon { curve: span.curve, from: span.from, to: span.to, half_width, softness, color }
}

data Edge { across: F32, softness: F32, color: Rgba }

pub fn draw(edit pass: RenderPass, ribbons: [Ribbon], sight: Sight) {
  on_gpu = gpu.Buffer.of(ribbons)
  pass.draw(
    :triangle_strip,
    2 * (segments + 1),
    ribbons.size,
    :alpha,
    (corner, index) => {
      ribbon = try on_gpu.items().get(index)
      t = mix(ribbon.from, ribbon.to, F32(corner / 2) / segments)
      across = F32(corner % 2) * 2 - 1
      aside = ribbon.curve.direction(t).perpendicular() * (across * ribbon.half_width)
      edge = Edge { across, softness: ribbon.softness, color: ribbon.color }
      (sight.camera.project(ribbon.curve.at(t) + aside), edge)
    },
    (_, edge, _) => {
      fade = smoothstep(1, 1 - edge.softness, edge.across.abs())
      edge.color.rgb().with_alpha(edge.color.a * fade)
    },
  )
}
