// Whether a stretch is worth its upkeep. Costs and benefits are both counted in ticks for each
// minute, which a shrew could otherwise spend on food.
import ./litter { Litter }
import ./network { Network }
import ./routes { Leg, junction_count }
import ./territory { Kind, Territory }
import ./trip { flick_ticks }

// A shrew is fond of its loop, which lets it get round without turning back.
const worth_of_habit = 110

// Toil fades from memory over about this many minutes.
const minutes_remembered = 2
const ticks_per_minute = 1800

// A new path gets this long to prove itself.
const trial_ticks = 900

// `hunger` and `wariness` are 0 in a shrew that's full and fearless, and about 100 at worst.
pub data Mood { hunger: Int, wariness: Int }

// The chance in 100 that a shrew sweeps the next stretch. The hungrier it is, the less it can spare
// the time.
pub fn Mood.urge_to_sweep(self) -> Int { (@wariness + 8) * (160 - @hunger) / 100 }

// Hunger never adds to the urge to sweep, and fright never takes from it. An empty belly more than
// halves it, but even then a shrew doesn't give up sweeping altogether.
pub proof fn hunger_and_fright_sway_sweeping(keen: Mood, slack: Mood) {
  require 0 <= keen.hunger <= slack.hunger <= 100 and keen.wariness >= slack.wariness >= 0
  claim keen.urge_to_sweep() >= slack.urge_to_sweep() > 0
  claim if keen.hunger == 0 and slack.hunger == 100 {
    keen.urge_to_sweep() > 2 * slack.urge_to_sweep()
  }
}

// What a shrew recalls of a stretch: when it last set out along it, when it last opened it or gave
// it up, and how many ticks its leaves had cost lately.
pub data Entry { visited_at: Int, changed_at: Int = -trial_ticks * 10, toil: Int = 0 }

// What a stretch costs each minute, going by its recent toil.
pub fn Entry.cost(self, now: Int) -> Int { @toil_left(now) / minutes_remembered }

pub fn Entry.is_on_trial(self, now: Int) -> Bool { now - @changed_at < trial_ticks }

fn Entry.toil_left(self, now: Int) -> Int {
  memory = minutes_remembered * ticks_per_minute
  @toil * memory / (memory + max(now - @visited_at, 0))
}

pub fn Entry.visit(edit self, now: Int) { (@toil, @visited_at) = (@toil_left(now), now) }

// A stretch that's kept has the first of these that fits.
pub table Verdict | label: Str {
  on_trial        | "On trial"
  needed          | "Needed"
  too_costly      | "Too costly"
  worth_it        | "Worth it"
}

// A shrew's look at its paths. It judges them as they would be if they were swept, or it would
// open new ones just to get round the leaves on the old.
pub type Survey { territory: read Territory, swept: Network, mood: Mood, now: Int }

pub fn Survey.new(territory: Territory, network: Network, mood: Mood, now: Int) -> Survey {
  legs = network.legs.map(leg => territory.leg(leg.stretch, leg.from))
  swept = Network.of(legs) else panic("the same stretches lead to the same places")
  Survey { territory, swept, mood, now }
}

// Whether a stretch costs much more than it's worth, and no other depends on it. The margin keeps
// a shrew from changing its mind at every visit.
pub fn Survey.is_burden(self, stretch: Size, entry: Entry) -> Bool {
  excess = entry.cost(@now) - @habit(stretch)
  if entry.is_on_trial(@now) or excess <= 0 { return false }
  smaller = @swept.forgetting(stretch) else return false
  excess > @gain(@swept, smaller) * 3 / 2
}

// How much better off a shrew expects to be if it opens this leg. It counts the usual upkeep for
// the length, any bad memories, and a share of the work of clearing what lies there now.
pub fn Survey.profit(self, leg: Leg, entry: Entry, litter: Litter) -> Int {
  larger = @swept.learning(leg) else panic("a shrew only weighs a leg that starts where it stands")
  cost = max(leg.time / 4, entry.cost(@now)) + clearing(leg, @territory, litter) / 24
  @habit(leg.stretch) + @gain(larger, @swept) - cost
}

fn Survey.habit(self, stretch: Size) -> Int {
  if @territory.stretches[stretch].kind == :circuit { worth_of_habit } else { 0 }
}

// What a shrew gains from the larger of two networks: the feeding spots that only it reaches, and
// the time that it saves in getting to cover from the others.
fn Survey.gain(self, larger: Network, smaller: Network) -> Int {
  var food = 0, time_saved = 0
  for junction in 0..junction_count {
    time = larger.time_to_cover(junction) else continue
    match smaller.time_to_cover(junction) {
      some(slower) => time_saved += slower - time
      none => food += @territory.spots[junction].food
    }
  }

  // A calm shrew hardly cares how far it is from cover, and a frightened one cares for little else.
  food * (30 + @mood.hunger) / 10 + time_saved * @mood.wariness * @mood.wariness / 3200
}

// Roughly how many ticks it would take to clear a leg, from a look at five places along it.
fn clearing(leg: Leg, territory: Territory, litter: Litter) -> Int {
  span = territory.span(leg)
  var leaves = 0
  for k in 1..=5 { leaves += litter.depth_at(span.at(span.steps * k / 6)) }
  leaves * flick_ticks * span.steps / 8
}

// What a stretch amounts to, given the networks with and without it. Wherever it was laid out, it's
// a branch if it's the only way to somewhere, and a shortcut if it isn't.
pub fn role(laid_out_as: Kind, larger: Network, smaller: Network) -> Kind {
  if laid_out_as == :circuit { return :circuit }
  for junction in 0..junction_count {
    if larger.reaches_cover(junction) and not smaller.reaches_cover(junction) { return :branch }
  }

  :shortcut
}
