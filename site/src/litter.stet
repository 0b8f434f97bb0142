// Every leaf in the wood. A leaf is on a tree, in the air or on the ground, which is a grid of
// small heaps. Other modules can only move leaves by the methods here, so none of them can make or
// destroy one.
import random { Rng }
import shading { Vec2, vec2 }

// A leaf that lands on a heap this deep slides off again.
pub const deepest = 6

// Only a leaf with this many others on top of it is damp enough to rot.
const damp_under = 2

pub type Depth = u8 where it <= deepest
pub type Side = Int where 1 <= it <= 4096

// A position in the list of heaps, which comes in rows from the top.
pub type Cell = Size

// Why a leaf is in the air, and how long it stays there.
pub table Cause | ticks: Int {
  falling       | 66
  blown         | 24
  swept         | 11
}

// `layer` is how many leaves were under this one in the heap that it left.
pub data Flight { cause: Cause, from: Cell, to: Cell, layer: Depth = 0, age: Int = 0 }

pub type Litter {
  pub readonly width: Side,
  pub readonly height: Side,
  pub readonly depths: List<Depth>,
  pub readonly flights: List<Flight> = [],
  pub readonly on_trees: Size,
  pub readonly total: Int,
}
  claim @depths.size == @width * @height
  // No leaf is ever made or destroyed.
  claim @depths.sum(depth => Int(depth)) + @flights.size + @on_trees == @total
  claim every method { @total == old @total }

pub fn Litter.new(width: Side, height: Side, take depths: List<Depth>, on_trees: Size) -> Litter {
  require depths.size == width * height

  total = depths.sum(depth => Int(depth)) + on_trees
  Litter { width, height, depths, on_trees, total }
}

// The cell in this column and row. Past an edge, it's the nearest cell inside.
pub fn Litter.cell(self, column: Int, row: Int) -> Cell {
  claim result < @depths.size

  row.clamp(0, @height - 1) * @width + column.clamp(0, @width - 1)
}

// Places are measured in cells, from the wood's top left corner.
pub fn Litter.cell_at(self, at: Vec2) -> Cell {
  @cell(at.x.to_int_clamped(0, @width), at.y.to_int_clamped(0, @height))
}

pub fn Litter.center_of(self, cell: Cell) -> Vec2 {
  vec2(F32(cell % @width) + 0.5, F32(cell / @width) + 0.5)
}

pub fn Litter.depth_at(self, at: Vec2) -> Depth { @depths[@cell_at(at)] }

// Whether all the ground that had leaves on it still has some.
pub spec fn has_no_new_gap(before: [Depth], after: [Depth]) -> Bool {
  after.size == before.size and every cell, depth in before { depth == 0 or after[cell] > 0 }
}

// Sends the top leaf of one heap on its way to another. Returns false if the ground there is bare.
pub fn Litter.toss(edit self, from: Cell, to: Cell, cause: Cause) -> ignorable Bool {
  claim result == (old @depths[from] > 0)
  claim @total == old @total and @on_trees == old @on_trees
  claim if not result { identical(self, old self) }
  claim if result {
    @depths[from] == old @depths[from] - 1
      and @flights == old @flights + [Flight { cause, from, to, layer: @depths[from] }]
  }

  claim every other in 0..@depths.size { other == from or @depths[other] == (old @depths)[other] }

  if @depths[from] == 0 { return false }
  @depths[from] -= 1
  @flights.push(Flight { cause, from, to, layer: @depths[from] })
  true
}

// Lets a leaf go from the branches over one cell, to land on another, unless the trees are bare.
pub fn Litter.shed(edit self, from: Cell, to: Cell) {
  claim @on_trees == max(old @on_trees - 1, 0)
  claim @total == old @total and @depths == old @depths

  if @on_trees == 0 { return }
  @on_trees -= 1
  @flights.push(Flight { cause: :falling, from, to })
}

// The bottom leaf of a deep heap rots, and a tree grows a new one from it.
pub fn Litter.rot(edit self, cell: Cell) {
  claim @on_trees == old @on_trees + (if old @depths[cell] > damp_under { 1 } else { 0 })
  claim @total == old @total and @flights == old @flights

  // Rot never does a shrew's work for it.
  claim every k in 0..@depths.size { (@depths[k] == 0) == ((old @depths)[k] == 0) }

  if @depths[cell] <= damp_under { return }
  @depths[cell] -= 1
  @on_trees += 1
}

// Moves the leaves in the air on by one tick, and lands those whose time is up.
pub fn Litter.settle(edit self, edit rng: Rng) {
  claim @total == old @total and @on_trees == old @on_trees
  claim has_no_new_gap(old @depths, @depths)

  for k in reverse 0..@flights.size {
    @flights[k].age += 1
    if @flights[k].age >= @flights[k].cause.ticks { @land(k, edit rng) }
  }
}

fn Litter.land(edit self, index: Size, edit rng: Rng) {
  cell = @flights[index].to
  if @depths[cell] < deepest {
    @depths[cell] += 1
    _ = @flights.swap_remove(index)
  } else {
    to = @cell(cell % @width + rng.below(9) - 4, cell / @width + rng.below(9) - 4)
    @flights[index] = Flight { cause: :blown, from: cell, to, layer: deepest }
  }
}
