// The polish on a path that's in use. Bare earth is dull until a shrew has run it for a while, and
// goes dull again once it's given up, long before the leaves have covered it.
import graphics { RenderPass }
import shading { Rgb, smoothstep, srgb }
import ../shrew { Shrew }
import ./ribbons { Ribbon }
import ./sight { Sight }

pub const polished: Rgb = srgb(0xffe6b8)

const ticks_to_polish: F32 = 90
const ticks_to_dull: F32 = 450

pub fn draw(edit pass: RenderPass, shrews: [Shrew], now: Int, sight: Sight) {
  if sight.paths() == 0 { return }
  var bands = List<Ribbon>()
  for shrew in shrews {
    if not sight.shows_territory(shrew.territory.center) { continue }
    for stretch, line in shrew.territory.stretches {
      age = F32(now - shrew.ledger[stretch].changed_at)
      polish = if shrew.network.has(stretch) {
        smoothstep(0, ticks_to_polish, age)
      } else {
        smoothstep(ticks_to_dull, 0, age)
      }

      if polish == 0 { continue }
      color = polished.with_alpha(polish)
      bands.push(Ribbon {
        curve: line.curve,
        from: -0.02,
        to: 1.02,
        half_width: 1.75,
        softness: 0.55,
        color,
      })
    }
  }

  ribbons.draw(edit pass, bands, sight)
}
