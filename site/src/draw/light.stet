// Low sunlight, dappled by branches that are out of the picture.
import shading { Rgb, Vec2, exp, noise, rgb, sin, smoothstep, vec2 }
import ./sight { Sight }

const sunshine = rgb(1.3, 1.16, 0.96)
const shade = rgb(0.56, 0.55, 0.68)

pub fn daylight(at: Vec2, sight: Sight) -> Rgb {
  sway = vec2(sin(sight.time * 0.7 + at.y * 0.05), sin(sight.time * 0.53 + at.x * 0.04)) * 0.7
  shudder = vec2(sin(sight.time * 17), sin(sight.time * 13)) * (sight.tremor.near(at) * 1.6)
  slanted = (at + sway + shudder).rotate(vec2(0.6, -0.8)) * vec2(0.65, 1)
  flecks = noise(slanted / 9) * 0.62 + noise(slanted / 3.7) * 0.38 - 0.5
  openness = noise(slanted / 47) + flecks * 0.75 * smoothstep(2, 0.3, sight.pixel)
  shade.mix(sunshine, 0.15 + 0.85 * smoothstep(0.32, 0.6, openness))
}

// Lets bright colors ease toward white, and darkens the corners of the window a little.
pub fn develop(color: Rgb, uv: Vec2) -> Rgb {
  exposure = 1.65 - (uv - vec2(0.5, 0.5)).length_squared() * 0.9
  color.map(amount => (1 - exp(-max(amount, 0) * exposure)).pow(1.15))
}
