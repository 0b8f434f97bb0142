// The shrews themselves: round bodies, big ears, ringed eyes and long, restless noses.
import gpu
import graphics { RenderPass }
import math { tau }
import shading { Quad, Rgb, Rgba, Vec2, black, cos, noise, saturate, sin, smoothstep, srgb, vec2 }
import ../shrew { Shrew, Temper, full_belly }
import ./shapes { blend, limb, paint, seen_facing }
import ./sight { Sight, shadow_slant }

const face = srgb(0x7a4a30)
const skin = srgb(0xd99a8a)
const cream = srgb(0xfff4de)

// A shrew that's this far from the middle of its cover has its nose out.
const nose_out: F32 = 2.9

// The summary's key shows these too. They differ in lightness as well as hue, and none is near the
// cream of a path, the copper of the litter or the green of a plant.
pub table coat_of(temper: Temper) -> u32 {
  :fussy     => 0x5688d0
  :steady    => 0x2c2830
  :easygoing => 0x9c3498
}

// How a shrew is standing. It eases toward where the rules put it, so that it turns smoothly.
// `stride` is the angle that its legs have reached in their cycle.
pub data Pose { was_at: Vec2, at: Vec2, facing: Vec2, stride: F32 = 0 }

pub fn Pose.new(shrew: Shrew) -> Pose {
  Pose { was_at: shrew.at(), at: shrew.at(), facing: vec2(1, 0) }
}

// Frames come oftener than ticks, so it's drawn partway between its last two places.
pub fn Pose.place_in(self, sight: Sight) -> Vec2 { @was_at.mix(@at, sight.between) }

// Call this after each tick.
pub fn Pose.follow(edit self, shrew: Shrew) {
  var goal = shrew.at(), heading = goal - @at
  if shrew.activity is :hiding(hiding) and hiding.escape.spans.last() is some(last) {
    // It turns round under its cover, and pokes its nose out.
    heading = -last.heading(last.steps)
    goal += heading * nose_out
  } else if shrew.is_at_handful() and shrew.activity is :walking(trip) and trip.is_on_doorstep() {
    // It leans out to eat, or its cover would hide it.
    heading = trip.span.heading(0)
    goal += heading * nose_out
  }

  @was_at = @at
  @at = @at.mix(goal, 0.6)
  @stride = shading.modulo(@stride + (@at - @was_at).length() * 2.4, tau)
  if heading.length_squared() > 0.003 { @turn_toward(heading.normalize_or_zero()) }
}

fn Pose.turn_toward(edit self, heading: Vec2) {
  is_behind = @facing.dot(heading) < 0
  side: F32 = if @facing.cross(heading) < 0 { -1 } else { 1 }
  @facing = @facing.mix(if is_behind { @facing.perpendicular() * side } else { heading }, 0.4)
    .normalize_or_zero()
}

// `swish` swings the head and forepaws aside, and `probe` pushes the nose out.
data Figure {
  at: Vec2,
  facing: Vec2,
  coat: Rgb,
  plump: F32,
  stride: F32,
  swish: F32,
  probe: F32,
  sniff: F32,
}

fn Figure.new(shrew: Shrew, pose: Pose, sight: Sight) -> Figure {
  // A shrew is never seen to sweep while it eats, or to eat while it sweeps.
  claim if shrew.is_eating() { result.swish == 0 }
  claim if shrew.is_sweeping() { result.probe == 0 }

  time = sight.time + shrew.territory.center.x
  is_tumbling = shrew.activity is :fleeing(escape) and escape.is_stumbling()
  Figure {
    at: pose.place_in(sight),
    facing: pose.facing.rotate(
      shading.direction(if is_tumbling { sin(time * 19) * 0.9 } else { 0 })
    ),
    coat: srgb(coat_of(shrew.temper)),
    plump: F32(shrew.belly) / full_belly,
    stride: pose.stride,
    swish: if shrew.is_sweeping() { sin(time * 19) } else { 0 },
    probe: if shrew.is_eating() { sin(time * 24) } else { 0 },
    sniff: sin(time * 8) * sin(time * 2.3),
  }
}

// From far away they're drawn larger than life, or they'd be lost.
pub fn size_in(sight: Sight) -> F32 { max(1.28, sight.pixel * 1.5) }

// Whether any part of a shrew is drawn at a place, from its snout to the tip of its tail.
pub fn covers(shrew: Shrew, pose: Pose, sight: Sight, at: Vec2) -> Bool {
  figure = Figure(shrew, pose, sight)
  seen = seen_facing(at - figure.at, figure.facing) / size_in(sight)
  parts = [figure.body(seen), figure.feet(seen), figure.tail(seen), ears(seen - figure.head())]
  parts.any(outside => outside < 0)
}

pub fn draw(edit pass: RenderPass, shrews: [Shrew], poses: [Pose], sight: Sight) {
  var figures = List<Figure>()
  for k, pose in poses {
    if sight.shows(pose.at, 8) { figures.push(Figure(shrews[k], pose, sight)) }
  }

  size = size_in(sight)
  pass.draw_quads(
    gpu.Buffer.of(figures),
    :premultiplied,
    one => Quad {
      center: one.at - one.facing * (1.8 * size),
      across: one.facing * (4.2 * size),
      down: one.facing.perpendicular() * (2 * size),
    },
    (pixel, one) => {
      one.color_at(seen_facing(pixel.position_2d() - one.at, one.facing) / size, sight.pixel / size)
    },
  )
}

// `at` is measured from the forepaws, with x toward the nose. `blur` is a pixel's width.
fn Figure.color_at(self, at: Vec2, blur: F32) -> Rgba {
  sun = seen_facing(shadow_slant, @facing)
  outside = @body(at)
  var color = black.with_alpha(smoothstep(0.35, -0.25, @body(at - sun * 0.4)) * 0.55)
  color = paint(color, skin * 0.3, inside(@feet(at), blur))
  color = paint(color, (@coat * 0.6).mix(skin, 0.07), inside(@tail(at), blur))

  // The side that's toward the sun is the one that a small step that way leads out of.
  sunny = saturate((@body(at - sun * 0.3) - outside) / 0.6 + 0.5)
  grain = noise(at * vec2(3, 14)) * smoothstep(0.12, 0.04, blur)
  trunk = @coat * (0.45 + smoothstep(0, -0.35, outside) * 0.55)
  fur = trunk
      .mix(face, smoothstep(-0.2, 0.6, at.x) * 0.6)
      .mix(@coat * 0.5, smoothstep(0.7, 1.3, at.x))
    * (0.45 + sunny * 0.8 + grain * 0.3)
  @with_face(paint(color, fur, inside(outside, blur)), at - @head(), blur)
}

fn inside(outside: F32, blur: F32) -> F32 { saturate(0.5 - outside / blur) }

fn Figure.head(self) -> Vec2 { vec2(0.15 + @probe * 0.08, @swish * 0.3) }

fn Figure.body(self, at: Vec2) -> F32 {
  rump = vec2(-1.4 - sin(@stride) * 0.14, 0)
  trunk = limb(at, rump, vec2(-0.6, 0), 0.7 + @plump * 0.28, 0.62 + @plump * 0.12)
  muzzle = @head() + vec2(0.75, @swish * 0.15)
  tip = muzzle + vec2(0.95 + @probe * 0.15, @sniff * 0.25 + @swish * 0.2)
  head = min(limb(at, @head(), muzzle, 0.5, 0.16), limb(at, muzzle, tip, 0.15, 0.08))
  blend(trunk, head, 0.3)
}

fn Figure.feet(self, at: Vec2) -> F32 {
  mirrored = vec2(at.x, at.y.abs())
  hind = limb(mirrored, vec2(-1.4, 0.6), vec2(-1.5 + cos(@stride) * 0.7, 1), 0.18, 0.09)
  paw = limb(at, vec2(-0.2, 0), vec2(0.35, -@swish * 1.1), 0.16, 0.1)
  min(hind, paw)
}

fn Figure.tail(self, at: Vec2) -> F32 {
  along = -2 - at.x
  wave = sin(along * 1.3 - @stride) * along * 0.1 + @swish * along * 0.12
  max((at.y - wave).abs() - (0.15 - along * 0.03), max(-along, along - 3))
}

// In these two, `at` is measured from the middle of the head.
fn ears(at: Vec2) -> F32 { (vec2(at.x, at.y.abs()) - vec2(-0.32, 0.56)).length() - 0.34 }

fn Figure.with_face(self, under: Rgba, at: Vec2, blur: F32) -> Rgba {
  ear = ears(at)
  eye = (vec2(at.x, at.y.abs()) - vec2(0.24, 0.28)).length()
  var color =
    paint(under, (@coat * 0.6).mix(skin * 0.6, smoothstep(-0.04, -0.26, ear)), inside(ear, blur))
  color = paint(color, cream, inside(eye - 0.165, blur))
  paint(color, black, inside(eye - 0.12, blur))
}
