// Pieces for shaders to build shapes from. A distance is negative inside its shape.
import shading { Rgb, Rgba, Vec2, mix, saturate, vec2 }

// The distance to a line whose radius changes evenly from one end to the other.
pub fn limb(at: Vec2, from: Vec2, to: Vec2, from_radius: F32, to_radius: F32) -> F32 {
  along = saturate((at - from).dot(to - from) / max((to - from).length_squared(), 0.0001))
  (at - from.mix(to, along)).length() - mix(from_radius, to_radius, along)
}

// Joins two shapes, and fills in the crease between them.
pub fn blend(a: F32, b: F32, width: F32) -> F32 {
  overlap = saturate(1 - (a - b).abs() / width)
  min(a, b) - overlap * overlap * width / 4
}

// A vector as it's seen by something that faces this way: x is ahead, and y is to its right.
pub fn seen_facing(v: Vec2, facing: Vec2) -> Vec2 { v.rotate(vec2(facing.x, -facing.y)) }

// Lays a color over a premultiplied one.
pub fn paint(under: Rgba, color: Rgb, coverage: F32) -> Rgba { under.mix(color.opaque(), coverage) }
