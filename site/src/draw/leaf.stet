// What one leaf looks like, whether it's on the ground or in the air.
import math { tau }
import shading { Rgb, Rgba, Vec2, black, cos, direction, fract, noise, saturate, smoothstep, srgb }
import shading { transparent, vec2 }
import ./shapes { paint }

const umber = srgb(0x63331f)
const copper = srgb(0xa4572c)
const amber = srgb(0xd69a4c)

// A leaf and its shadow fit within this many of its half lengths.
pub const reach: F32 = 1.3

// `lobes` is how deeply its edge is cut.
pub data Leaf { at: Vec2, angle: F32, half_length: F32, lobes: F32, color: Rgb }

// The leaf that lies in a cell with `layer` others under it. Nothing is stored, since the same
// place always gives the same leaf.
pub fn Leaf.lying(cell: Vec2, layer: F32) -> Leaf {
  seed =
    ((cell.x + layer * 331).to_int_clamped(0, 9999) * 4099 + cell.y.to_int_clamped(0, 4096)) * 2
  (a, b) = (shading.random(seed), shading.random(seed + 1))
  Leaf {
    at: cell + (vec2(fract(a * 97), fract(b * 97)) - vec2(0.5, 0.5)) * 0.55,
    angle: a * tau,
    half_length: 0.76 + fract(a * 31) * 0.3,
    lobes: smoothstep(0.6, 0.8, fract(b * 13)) * 0.2,
    color: tint(cell, b * b * b * 0.55 + b * 0.35 - 0.3),
  }
}

// Leaves run from umber to amber, in drifts across the wood. `shift` makes one paler than its
// neighbors.
pub fn tint(at: Vec2, shift: F32) -> Rgb {
  tone = noise(at / 110) * 0.42 + noise(at / 23) * 0.16 + 0.14 + shift
  umber.mix(copper, saturate(tone * 2)).mix(amber, saturate(tone * 2 - 1))
}

// The color at a place that's measured from the leaf's middle in half lengths, with x toward its
// tip. `sun` is the way that shadows fall, as the leaf sees it, and `blur` is a pixel's width.
pub fn color_at(at: Vec2, sun: Vec2, lobes: F32, color: Rgb, blur: F32) -> Rgba {
  shadow = smoothstep(0.2, -0.08, outline(at - sun * 0.16, 0)) * 0.5

  // It's folded along the rib, so one half catches the sun.
  fold = 1 + shading.clamp(at.y / max(blur, 0.04), -1, 1) * sun.y * 0.2
  is_sharp = smoothstep(0.16, 0.05, blur)
  rib = smoothstep(0.045, 0.01, at.y.abs()) * 0.45
  veins = smoothstep(0.75, 1, cos((at.x - at.y.abs() * 1.2) * 19)) * 0.14
  lit = color * (fold + at.x * 0.08 + max(rib, veins) * is_sharp)
  paint(black.with_alpha(shadow), lit, saturate(0.5 - outline(at, lobes) / blur))
}

fn outline(at: Vec2, lobes: F32) -> F32 {
  half_width = (1 - at.x * at.x) * (0.52 - at.x * 0.14) * (1 + lobes * cos(at.x * 13))
  (at.y.abs() - half_width) * 0.8
}
