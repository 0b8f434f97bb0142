// A shrew's walk along one stretch. It either sweeps as it goes, or clambers over what's there.
import random { Rng }
import ./chance
import ./curve { Span }
import ./litter { Cell, Litter }
import ./promises
import ./routes { Leg, is_cover }

// A leaf is on the path if its heap is this near the middle.
pub const half_width: F32 = 1.4

// How many ticks it takes to flick one leaf aside, and to clamber over one heap.
pub const flick_ticks = 5
const clamber_ticks = 3

// A shrew loses heart after this many leaves. For a new path it allows more, by the step, which is
// enough to clear any ordinary litter.
const patience = 45
const extra_per_new_step = 2

// A heap that has been seen makes a stretch seem this many steps longer.
pub const time_per_heap = 20

claim time_per_heap > 0

// A stretch `is_new` if the shrew doesn't keep it yet. One that loses heart while opening a path
// scrambles over the rest.
pub table Chore | sweeps: Bool | is_new: Bool {
  passing       | false        | false
  tidying       | true         | false
  opening       | true         | true
  scrambling    | false        | true
}

pub type Trip {
  pub readonly leg: Leg,
  pub readonly span: Span,
  pub readonly chore: Chore,
  pub readonly step: Int = 0,
  pub readonly swept: Int = 0,
  // How many heaps it has left in the middle of the path, and how many it has cleared from there.
  pub readonly seen: Int = 0,
  pub readonly cleared: Int = 0,
  pub readonly pause: Int = 0,
}
  claim 0 <= @step <= @span.steps and @seen >= 0 and @pause >= 0
  claim 0 <= @cleared <= @swept <= patience + extra_per_new_step * @span.steps

pub fn Trip.new(leg: Leg, span: Span, chore: Chore) -> Trip {
  proved require span.steps > 0

  Trip { leg, span, chore }
}

pub fn Trip.is_over(self) -> Bool { @step >= @span.steps and @pause == 0 }

pub fn Trip.is_on_doorstep(self) -> Bool { @step == 0 and is_cover(@leg.from) }

pub fn Trip.is_sweeping(self) -> Bool { @pause > 0 and @chore.sweeps }

// The ticks of sweeping that this stretch asked for, whether or not it got them. A shrew that's
// only passing sees just the middle of the path, and of each heap just the top.
pub fn Trip.toil(self) -> Int { (@swept + 2 * @seen) * flick_ticks }

// How long the shrew believes that it would take to run to each end of the stretch. It has just
// seen the part behind it, so any heaps that it remembers and hasn't yet met are ahead.
pub fn Trip.time_behind(self) -> Int { @step + @seen * time_per_heap }

pub fn Trip.time_ahead(self) -> Int {
  if @step == @span.steps { return 0 }
  for_heaps = @leg.time - @span.steps - (@seen + @cleared) * time_per_heap
  @span.steps - @step + max(for_heaps, 0)
}

pub fn Trip.as_seen(self) -> Leg { Leg { ..@leg, time: @time_behind() + @time_ahead() } }

// Spends one tick on a flick or a step.
pub fn Trip.advance(edit self, edit litter: Litter, edit rng: Rng) {
  claim litter.total == old litter.total and litter.on_trees == old litter.on_trees
  claim identical(litter, old litter)
    or (@is_sweeping() and promises.is_one_flick(old litter, litter))
  claim @leg == old @leg and identical(@span, old @span) and @chore.is_new == (old @chore).is_new
  claim promises.counts_heaps(old self, self, old litter)
  claim @is_over() or promises.draws_to_an_end(old self, self)

  if @pause > 0 {
    @pause -= 1
    return
  }

  if @is_over() { return }
  if @chore == :tidying and @swept >= patience { @chore = :passing }
  if @chore == :opening and @swept >= patience + extra_per_new_step * @span.steps {
    @chore = :scrambling
  }

  if @chore.sweeps and @next_to_sweep(litter) is some((step, cell)) {
    litter.toss(cell, bank_beside(@span, step, cell, litter, edit rng), :swept)
    @swept += 1
    if cell == litter.cell_at(@span.at(step)) and litter.depths[cell] == 0 { @cleared += 1 }
    @pause = flick_ticks - 1
    return
  }

  @step += 1
  if meets_leaf(@span, @step, litter) {
    @seen += 1
    @pause = clamber_ticks
  }
}

// The leaf is in the air from a flick's first tick, so the rest of that can be left off.
pub fn Trip.stop_sweeping(edit self) {
  if @is_sweeping() { @pause = 0 }
}

// A heap, and the step that it's at. A shrew clears the place where it stands, and then the one
// that it's about to step onto.
fn Trip.next_to_sweep(self, litter: Litter) -> (Int, Cell)? {
  if leaf_in_way(@span, @step, litter) is some(cell) { return (@step, cell) }
  (@step + 1, try leaf_in_way(@span, @step + 1, litter))
}

// Whether this step takes a shrew onto a heap that it wasn't on before.
pub fn meets_leaf(span: Span, step: Int, litter: Litter) -> Bool {
  cell = litter.cell_at(span.at(step))
  litter.depths[cell] > 0 and cell != litter.cell_at(span.at(step - 1))
}

// A heap that's on the path at this step, in the middle or to either side.
pub fn leaf_in_way(span: Span, step: Int, litter: Litter) -> Cell? {
  (at, sideways) = (span.at(step), span.heading(step).perpendicular())
  if litter.depth_at(at) > 0 { return litter.cell_at(at) }
  for beside in [at - sideways, at + sideways] {
    cell = litter.cell_at(beside)
    if litter.depths[cell] > 0 and (litter.center_of(cell) - at).dot(sideways).abs() < half_width {
      return cell
    }
  }

  none
}

// Where to send a leaf: to the nearer edge, unless that's bare and so may be another path.
pub fn bank_beside(span: Span, step: Int, leaf: Cell, litter: Litter, edit rng: Rng) -> Cell {
  (at, sideways) = (span.at(step), span.heading(step).perpendicular())
  side: F32 = if (litter.center_of(leaf) - at).dot(sideways) < 0 { -1 } else { 1 }
  throw = sideways * (side * chance.between(edit rng, 2.5, 3.8))
  litter.cell_at(if litter.depth_at(at + throw) > 0 { at + throw } else { at - throw })
}
