// The whole wood: its leaves, its trees, its shrews and any hawks. Nothing here draws.
import random { Rng }
import shading { Vec2 }
import ./chance
import ./first_litter
import ./hawk { Hawk }
import ./litter { Litter }
import ./plots { Plot }
import ./promises
import ./score { Score }
import ./shrew { Shrew, Temper }
import ./tally { Tally }
import ./territory { Territory }
import ./weather { Tree }

pub const ticks_per_second = 30

// One plot in this many has a tall tree in place of a shrew.
const plots_per_tree = 15
const crown_leaves_per_plot = 200

// `tally` is for the latest scare in which a run has ended. A scare lasts until the sky is empty
// and no shrew is running.
pub type Woodland {
  pub readonly size: Vec2,
  pub readonly litter: Litter,
  pub readonly shrews: List<Shrew>,
  pub readonly trees: List<Tree>,
  pub readonly hawks: List<Hawk> = [],
  pub readonly tally: Tally = Tally(),
  pub readonly now: Int = 0,
  full_crowns: Size,
  rng: Rng,
}
  // Nothing that's done to the wood makes or destroys a leaf, or a shrew.
  claim every method {
    @litter.total == old @litter.total and @shrews.size == old @shrews.size
  }
  // The books balance: each shrew's five headings add up to the wood's age.
  claim every shrew in @shrews { shrew.books.total() == @now }
  // Once any run has been counted, the last scare is never empty.
  claim @tally.has_a_run() or every shrew in @shrews { shrew.books.score == Score {} }

pub fn Woodland.new(seed: Int, columns: Int = 58, rows: Int = 38) -> Woodland {
  var rng = random.new(seed), shrews = List<Shrew>(), trees = List<Tree>()
  for row in 0..rows {
    for column in 0..columns {
      plot = Plot(column, row)
      if (column + row * 4 + 2) % plots_per_tree == 0 {
        trees.push(Tree { at: plot.center, seed: chance.between(edit rng, 0, 1) })
      } else {
        temper = Temper.all[rng.below(Temper.all.size)]
        shrews.push(Shrew(Territory(plot, edit rng), temper, edit rng))
      }
    }
  }

  // Ground that has never been swept is much alike, so one cell can stand for all of it.
  unswept = Litter(1, 1, [2], 0)
  for edit shrew in shrews { shrew.settle_in(unswept, edit rng) }

  size = plots.wood_size(columns, rows)
  full_crowns = columns * rows * crown_leaves_per_plot
  litter = first_litter.new(size, shrews, full_crowns, edit rng)
  Woodland { size, litter, shrews, trees, full_crowns, rng }
}

// Moves everything on by one tick.
pub fn Woodland.step(edit self) {
  // Each shrew heeds every hawk, and only eats if it spends the whole tick on that, and then once.
  claim every k, before in old @shrews { promises.heeds_hawks(before, @shrews[k], @hawks) }
  claim every k, before in old @shrews { promises.eats_only_at_a_spot(before, @shrews[k]) }
  claim every k, before in old @shrews { promises.gains_one_mouthful_at_most(before, @shrews[k]) }
  claim every k, before in old @shrews { promises.keeps_books(before, @shrews[k]) }

  @now += 1
  weather.blow(edit @litter, @trees, @full_crowns, @now, edit @rng)
  for edit hawk in @hawks { hawk.step() }
  @hawks.retain(hawk => not hawk.is_gone())

  for edit shrew in @shrews {
    spec before = shrew
    if @hawks.any(hawk => hawk.alarms(shrew.at())) { shrew.startle(@now) }
    shrew.step(@now, edit @litter, edit @rng)
    prove promises.heeds_hawks(before, shrew, @hawks)
    if shrew.activity is :hiding(hiding) and hiding.since == @now and hiding.escape.is_run() {
      @tally.add(shrew.temper, hiding.escape.is_clean())
    }
  }

  @litter.settle(edit @rng)
}

// Shakes the branches over a place for one tick.
pub fn Woodland.shake(edit self, at: Vec2, radius: F32) {
  weather.shake(edit @litter, at, radius, edit @rng)
}

// `number` is a position in the list of shrews.
pub fn Woodland.offer_ants(edit self, number: Size) {
  claim identical(self, Woodland { ..old self, shrews: @shrews })
  claim every k, before in old @shrews {
    if k == number { @shrews[k].handful == 300 } else { identical(@shrews[k], before) }
  }

  @shrews[number].offer_ants()
}

pub fn Woodland.release(edit self, take hawk: Hawk) {
  if not @is_scare_on() { @tally.begin_scare() }
  @hawks.push(hawk)
}

// Steers the latest hawk.
pub fn Woodland.steer_hawk(edit self, goal: Vec2) {
  if not @hawks.is_empty() { @hawks[@hawks.size - 1].steer(goal) }
}

pub fn Woodland.is_scare_on(self) -> Bool {
  not @hawks.is_empty() or @shrews.any(shrew => shrew.activity is :fleeing(_))
}
