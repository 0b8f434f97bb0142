// What stirs the leaves, apart from the shrews: the trees, the breeze and the viewer.
import math { pi }
import random { Rng }
import shading { Vec2, sin, smoothstep, vec2 }
import ./chance
import ./litter { Litter, deepest, has_no_new_gap }

// Leaves drift this far, in cells, as they fall or are blown.
pub const wind = vec2(2.4, 1)

// In each tick there's one try at each of these for this many cells of ground.
const cells_per_fall = 130_000
const cells_per_puff = 26_000

// Rot goes faster the more leaves the trees have lost.
const lost_leaves_per_rot = 300

pub const crown_radius: F32 = 44

// In each tick, a shake lets go of a leaf for this many cells that it covers.
const cells_per_shaken_leaf: F32 = 110

// A tall tree, which sheds in spells. `seed` sets it apart from the others.
pub data Tree { at: Vec2, seed: F32 }

// How hard it's shedding, from 0.0 to 1.0. A spell comes round every three minutes or so.
pub fn Tree.shedding(self, now: Int) -> F32 {
  smoothstep(0.3, 1, sin(F32(now) / (750 + 250 * @seed) + @seed * 90))
}

// Runs for one tick. `full_crowns` is how many leaves the trees hold when they've lost none.
pub fn blow(edit litter: Litter, trees: [Tree], full_crowns: Int, now: Int, edit rng: Rng) {
  claim litter.total == old litter.total

  // Neither the breeze nor rot ever clears a path.
  claim has_no_new_gap(old litter.depths, litter.depths)

  for _ in 0..share(litter.depths.size, cells_per_fall, edit rng) {
    drop(edit litter, litter.center_of(any_cell(litter, edit rng)), edit rng)
  }

  for tree in trees {
    if rng.chance(0.03 + 0.7 * F64(tree.shedding(now))) {
      drop(edit litter, tree.at + chance.in_disc(edit rng, crown_radius), edit rng)
    }
  }

  for _ in 0..share(litter.depths.size, cells_per_puff, edit rng) { puff(edit litter, edit rng) }

  for _ in 0..share(max(full_crowns - litter.on_trees, 0), lost_leaves_per_rot, edit rng) {
    litter.rot(any_cell(litter, edit rng))
  }
}

// Shakes the branches over a place for one tick.
pub fn shake(edit litter: Litter, at: Vec2, radius: F32, edit rng: Rng) {
  claim litter.total == old litter.total and litter.depths == old litter.depths

  for _ in 0..(pi * radius * radius / cells_per_shaken_leaf).to_int_clamped(1, 200) {
    spread = radius * chance.between(edit rng, 0.5, 1)
    drop(edit litter, at + chance.in_disc(edit rng, spread), edit rng)
  }
}

// No leaf is let go over a full heap, or a long shake would bring down more than could ever land.
fn drop(edit litter: Litter, onto: Vec2, edit rng: Rng) {
  if litter.depth_at(onto) == deepest { return }
  from = onto - wind + chance.in_disc(edit rng, 3)
  litter.shed(litter.cell_at(from), litter.cell_at(onto))
}

// The breeze only catches the top of a tall heap, so it levels the banks and bares no ground.
fn puff(edit litter: Litter, edit rng: Rng) {
  from = any_cell(litter, edit rng)
  if litter.depths[from] <= 2 { return }

  // A steady wind would pile the whole wood up against one edge.
  onto = litter.center_of(from) + chance.in_disc(edit rng, 5)
  litter.toss(from, litter.cell_at(onto), :blown)
}

fn any_cell(litter: Litter, edit rng: Rng) -> Size { rng.below(litter.depths.size) }

// `amount / each`, rounded up or down at random so that it's right on average.
fn share(amount: Int, each: Int, edit rng: Rng) -> Int { (amount + rng.below(each)) / each }
