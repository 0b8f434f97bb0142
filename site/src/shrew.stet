// One elephant shrew. It does one thing in each tick, so the time that it spends on its paths is
// time that it doesn't spend eating. This file says what a shrew is, and its parts what it does.
part shrew/day, shrew/decisions, shrew/scares

import random { Rng }
import shading { Vec2 }
import ./books { Books, Heading }
import ./escape { Escape }
import ./larder { Larder }
import ./litter { Litter }
import ./network { Exit, Network, Route }
import ./promises
import ./routes { Junction, Leg, is_cover }
import ./territory { Kind, Territory, den, refuge }
import ./trip { Chore, Trip, time_per_heap }
import ./upkeep { Entry, Mood, Survey, Verdict }

pub const full_belly = 6000

// The viewer's handful of ants has this many mouthfuls.
const full_handful = 300

// A scare leaves a shrew warier, by an amount that wears off by 1 in this many ticks.
const ticks_per_fright = 90

pub type Belly = Int where 0 <= it <= full_belly
pub type Handful = Int where 0 <= it <= full_handful

// How much a shrew minds its paths by nature, from 0 to 100.
pub table Temper | care: Int {
  easygoing      | 10
  steady         | 45
  fussy          | 85
}

// A shrew that has reached cover lies low for a while, and for longer if it was tripped.
pub data Hiding { escape: Escape, since: Int, until: Int }

pub type Activity = resting(until: Int) | eating | walking(Trip) | fleeing(Escape) | hiding(Hiding)

pub type Decision = opened(Kind) | gave_up(Kind)

// `junction` is the last one that it was at, and `ledger` has an entry for each of the territory's
// stretches.
pub type Shrew {
  pub readonly territory: Territory,
  pub readonly network: Network,
  pub readonly temper: Temper,
  pub readonly larder: Larder = Larder(),
  pub readonly belly: Belly,
  pub readonly handful: Handful = 0,
  pub readonly activity: Activity,
  pub readonly junction: Junction = den,
  pub readonly ledger: List<Entry>,
  pub readonly last_decision: Decision? = none,
  pub readonly books: Books = Books(),
  calm_at: Int = 0,
}
  // The lines on which it could keep a path never change.
  claim every method { identical(@territory, old @territory) }
  // Wherever a shrew is, it remembers a way to cover.
  claim @network.reaches_cover(@junction)
  // What it remembers is really there.
  claim promises.are_sound(@network.legs, @territory)
  // It only walks along a stretch that it remembers, or one that it's opening.
  claim if @activity is :walking(trip) {
    trip.leg.from == @junction
      and promises.lies_in(@territory, trip.leg)
      and trip.span.stretch == trip.leg.stretch
      and trip.span.steps == @territory.stretches[trip.leg.stretch].steps
      and if trip.chore.is_new {
        not @network.has(trip.leg.stretch)
      } else {
        @network.legs.has(trip.leg)
      }
  }

// A shrew begins in its den, knowing its loop and some of its other stretches.
pub fn Shrew.new(take territory: Territory, temper: Temper, edit rng: Rng) -> Shrew {
  claim result.books == Books() and result.handful == 0

  var network = Network()
  for stretch, line in territory.stretches {
    invariant promises.are_sound(network.legs, territory)

    odds = match line.kind {
      :circuit => 100
      :branch => 60
      :shortcut => 5 + temper.care / 2
    }

    if rng.below(100) < odds {
      network = network.learning(territory.leg(stretch, line.from)) else network
    }
  }

  ledger = territory.stretches.map(_ => Entry { visited_at: -rng.below(1000) })
  belly = full_belly / 3 + rng.below(full_belly / 2)
  Shrew { territory, network, temper, belly, activity: :resting(rng.below(20)), ledger }
}

// Where its forepaws are.
pub fn Shrew.at(self) -> Vec2 {
  match @activity {
    :walking(trip) => trip.span.at(trip.step)
    :fleeing(escape) if escape.place() is some((span, step)) => span.at(step)
    :fleeing(escape) => @territory.spots[escape.cover()].at
    else => @territory.spots[@junction].at
  }
}

pub fn Shrew.is_sweeping(self) -> Bool { @activity is :walking(trip) and trip.is_sweeping() }

// Whether it's neither fleeing nor under cover.
fn Shrew.is_in_open(self) -> Bool { @activity is :eating | :walking(_) }

pub fn Shrew.is_at_handful(self) -> Bool { @handful > 0 and @is_in_open() }

// One that's offered ants in the middle of a flick is still sweeping until the next tick.
pub fn Shrew.is_eating(self) -> Bool {
  claim if @activity is :eating { result }

  @activity is :eating or (@is_at_handful() and not @is_sweeping())
}

pub fn Shrew.mood(self, now: Int) -> Mood {
  claim 0 <= result.hunger <= 100 and result.wariness >= @temper.care
  claim if @belly == 0 { result.hunger == 100 }
  claim if @belly == full_belly { result.hunger == 0 }

  fright = max(@calm_at - now, 0) / ticks_per_fright
  Mood { hunger: 100 - 100 * @belly / full_belly, wariness: @temper.care + fright }
}

// Tops its handful up, and changes nothing else.
pub fn Shrew.offer_ants(edit self) {
  claim identical(self, Shrew { ..old self, handful: 300 })

  @handful = full_handful
}
