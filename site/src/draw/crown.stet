// The shape of a tall tree, which every tree shares. x and y are in cells from its foot, and z runs
// from 0.0 at the ground to about 1.0 at the top.
import math { tau }
import random { Rng }
import shading { Vec2, Vec3, direction, vec3 }
import ../chance

pub data Bough { from: Vec3, to: Vec3, from_radius: F32, to_radius: F32 }

// `light` runs from 0.0 deep in a cluster to 1.0 on its sunny top.
pub data Sprig { at: Vec3, angle: F32, light: F32 }

pub data Crown { boughs: List<Bough> = [], sprigs: List<Sprig> = [] }

// Both lists go from low to high, which is the order to draw them in.
pub fn Crown.new() -> Crown {
  var rng = random.new(7), crown = Crown {}
  for k in 0..7 {
    root = direction(F32(k) * tau / 7 + chance.between(edit rng, -0.3, 0.3))
    to = Vec3.of(root * chance.between(edit rng, 5, 8), 0)
    crown.boughs.push(Bough { from: Vec3.zero(), to, from_radius: 2, to_radius: 0.25 })
  }

  fork = vec3(0, 0, 0.42)
  crown.boughs.push(Bough { from: vec3(0, 0, 0.01), to: fork, from_radius: 2.3, to_radius: 1.6 })
  for k in 0..4 {
    crown.grow(fork, F32(k) * tau / 4, chance.between(edit rng, 6.5, 9), 1.25, edit rng)
    crown.grow(fork + vec3(0, 0, 0.05), (F32(k) + 0.5) * tau / 4, 4.2, 0.75, edit rng)
  }

  crown.boughs.sort_by(bough => bough.from.z)
  crown.sprigs.sort_by(sprig => sprig.at.z)
  crown
}

// Adds a bough, and then the two smaller ones that it forks into.
fn Crown.grow(edit self, from: Vec3, angle: F32, length: F32, radius: F32, edit rng: Rng) {
  turned = angle + chance.between(edit rng, -0.25, 0.25)
  reach = direction(turned) * (length * chance.between(edit rng, 0.55, 1.35))
  to = from + Vec3.of(reach, chance.between(edit rng, 0.08, 0.18))
  @boughs.push(Bough { from, to, from_radius: radius, to_radius: radius * 0.6 })
  if radius < 0.5 { @leaf_out(to, edit rng) }
  if radius < 0.3 { return }
  @grow(to, turned - 0.5, length * 0.7, radius * 0.6, edit rng)
  @grow(to, turned + 0.5, length * 0.7, radius * 0.6, edit rng)
}

fn Crown.leaf_out(edit self, twig: Vec3, edit rng: Rng) {
  for _ in 0..rng.below(22) {
    (offset, light) = (chance.in_disc(edit rng, 3.4), chance.between(edit rng, 0, 1))
    at = twig + Vec3.of(offset * (1.2 - light * 0.5), light * 0.08)
    @sprigs.push(Sprig { at, angle: chance.between(edit rng, 0, tau), light })
  }
}
