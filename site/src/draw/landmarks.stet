// The places that paths lead to: plants to hide under, and ants' nests to feed at.
import gpu
import graphics { RenderPass }
import math { tau }
import shading { Quad, Rgb, Rgba, Vec2, black, direction, floor, fract, mix, noise, saturate, sin }
import shading { smoothstep, srgb }
import ../routes { cover_count, junction_count }
import ../shrew { Shrew }
import ../territory { den }
import ./shapes { limb, paint }
import ./sight { Sight, shadow_slant }

const aloe = srgb(0x5f9c8c)
const grass = srgb(0x8a9458)
const straw = srgb(0xe6dc9a)
const clay = srgb(0xe0a878)
const ant = srgb(0x20100c)

// A den is under an aloe, with a few broad blades. A refuge is a tussock, with many thin ones.
data Plant { at: Vec2, radius: F32, blades: F32, color: Rgb }

data Nest { at: Vec2, radius: F32, ants: F32 }

pub fn draw_cover(edit pass: RenderPass, shrews: [Shrew], sight: Sight) {
  var plants = List<Plant>()
  for shrew in shrews {
    if not sight.shows_territory(shrew.territory.center) { continue }
    for junction in 0..cover_count {
      at = shrew.territory.spots[junction].at
      (blades, color): (F32, Rgb) = if junction == den { (7, aloe) } else { (17, grass) }
      plants.push(Plant { at, radius: 3.9 + fract(at.x) * 0.7, blades, color })
    }
  }

  pass.draw_quads(
    gpu.Buffer.of(plants),
    :premultiplied,
    plant => Quad.square(plant.at, plant.radius * 1.35),
    (pixel, plant) => plant.color_at(pixel.position_2d() - plant.at, sight),
  )
}

// A plant is rings of blades, with each ring smaller and paler than the one below.
fn Plant.color_at(self, at: Vec2, sight: Sight) -> Rgba {
  shadow = smoothstep(1.05, 0.5, (at - shadow_slant * 0.9).length() / @radius)
  var color = black.with_alpha(shadow * 0.65)
  sunny = -at.normalize_or_zero().dot(shadow_slant)
  turn = at.y.atan2(at.x + 0.0001) / tau + sin(sight.time * 1.3 + @at.x) * at.length() * 0.002
  for ring in 0..4 {
    height = F32(ring) / 3
    around = fract(turn + @at.y + F32(ring) * 0.382) * @blades
    length = @radius * mix(1, 0.36, height) * (0.82 + fract(floor(around) * 0.618 + @at.x) * 0.25)
    (along, across) = (at.length() / length, fract(around) * 2 - 1)
    outside = (across.abs() - (1 - along * along) * 1.5) * length * 2 / @blades
    blade = @color.mix(straw, along * along * 0.3 + height * 0.12)
    lit = blade * (0.3 + height * 0.35 + along * 0.42 + sunny * along * 0.14 + across * 0.12)
    color = paint(color, black, smoothstep(0.3, 0, outside) * 0.3)
    color = paint(color, lit, sight.coverage(outside))
  }

  color
}

pub fn draw_nests(edit pass: RenderPass, shrews: [Shrew], now: Int, sight: Sight) {
  if sight.detail() == 0 { return }
  pass.draw_quads(
    gpu.Buffer.of(nests_in_sight(shrews, now, sight)),
    :premultiplied,
    nest => Quad.square(nest.at, nest.radius * 1.5),
    (pixel, nest) => nest.color_at(pixel.position_2d() - nest.at, sight) * sight.detail(),
  )
}

fn nests_in_sight(shrews: [Shrew], now: Int, sight: Sight) -> List<Nest> {
  var nests = List<Nest>()
  for shrew in shrews {
    if not sight.shows_territory(shrew.territory.center) { continue }
    for junction in cover_count..junction_count {
      spot = shrew.territory.spots[junction]
      if spot.food == 0 { continue }
      ants = F32(shrew.larder.mouthfuls(junction, spot.food, now)) / 6
      nests.push(Nest { at: spot.at, radius: 0.7 + F32(spot.food) * 0.07, ants })
    }
  }

  nests
}

// A nest is a low crater. The ants that mill around it are the food that's left there.
fn Nest.color_at(self, at: Vec2, sight: Sight) -> Rgba {
  out = at.length() / @radius + (noise((at + @at) * 2) - 0.5) * 0.2
  sunny = -at.normalize_or_zero().dot(shadow_slant) * smoothstep(0.25, 0.55, out)
  shadow = smoothstep(1.25, 0.8, (at - shadow_slant * 0.3).length() / @radius)
  crater = clay * ((0.85 + sunny * 0.35) * smoothstep(0.14, 0.42, out))
  var color = paint(black.with_alpha(shadow * 0.3), crater, sight.coverage((out - 1) * @radius))
  for k in 0..12 {
    n = F32(k)
    angle = n * 2.4 + sight.time * (fract(n * 0.37) - 0.5) * 2.4
    place = direction(angle) * (@radius * (0.68 + sin(sight.time * 0.9 + n * 5 + @at.x) * 0.24))
    half = direction(angle).perpendicular() * 0.1
    outside = limb(at, place - half, place + half, 0.075, 0.045)
    color = paint(color, ant, sight.coverage(outside) * saturate(@ants - n))
  }

  color
}
