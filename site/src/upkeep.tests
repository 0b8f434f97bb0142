import random
import ./helpers { even_litter }
import ./plots { Plot }
import ./territory { den, refuge }

const calm = Mood { hunger: 0, wariness: 0 }
const hungry = Mood { hunger: 100, wariness: 0 }
const wary = Mood { hunger: 0, wariness: 100 }

// A territory whose shrew keeps only its loop, and the legs that it could open from there.
data Land { territory: Territory, circuit: Network, unopened: List<Leg> }

fn Land.new(seed: Int) -> Land {
  var rng = random.new(seed), circuit = Network(), unopened = List<Leg>()
  territory = Territory(Plot(0, 0), edit rng)
  for stretch, line in territory.stretches {
    leg = territory.leg(stretch, line.from)
    if line.kind != :circuit {
      unopened.push(leg)
    } else {
      circuit = circuit.learning(leg) else panic("the loop starts at the den")
    }
  }

  Land { territory, circuit, unopened }
}

fn Land.branch(self) -> Leg {
  @unopened.first_where(
    leg => @territory.spots[leg.to].food > 0 and not @circuit.reaches_cover(leg.to)
  ) else panic("it should have a branch")
}

// The lines to the refuge that would at least halve the time to cover from where they start.
fn Land.quick_ways_to_refuge(self) -> List<Leg> {
  @unopened.filter(leg => {
    leg.to == refuge and @circuit.time_to_cover(leg.from) is some(time) and 2 * leg.time <= time
  })
}

fn Land.profit(self, leg: Leg, mood: Mood, depth: litter.Depth = 0, toil: Int = 0) -> Int {
  Survey(@territory, @circuit, mood, 0)
    .profit(leg, Entry { visited_at: 0, toil }, even_litter(depth))
}

// The least recent toil at which a shrew that keeps this leg would give it up, if any would do.
fn Land.breaking_point(self, leg: Leg, mood: Mood, age: Int = trial_ticks) -> Int? {
  network = @circuit.learning(leg) else panic("it starts on the loop")
  survey = Survey(@territory, network, mood, 0)
  List.filled_by(500, k => k * 10).first_where(toil => {
    survey.is_burden(leg.stretch, Entry { visited_at: 0, changed_at: -age, toil })
  })
}

test "hunger makes a branch to food worth more, and worth more sweeping" {
  land = Land(each(0..4))
  branch = land.branch()
  food = land.territory.spots[branch.to].food
  expect land.profit(branch, hungry) == land.profit(branch, calm) + 10 * food
  (full, empty) = (land.breaking_point(branch, calm), land.breaking_point(branch, hungry))
  expect full is some(little) and empty is some(much) and much > 3 * little > 0
}

test "only fright makes a quicker way to cover worth opening" {
  var tried = 0
  for seed in 0..20 {
    land = Land(seed)
    for leg in land.quick_ways_to_refuge() {
      expect land.profit(leg, calm) < 0 and land.profit(leg, hungry) < 0
      expect land.profit(leg, wary) > 0
      tried += 1
    }
  }

  expect tried >= 10
}

test "deep litter and bad memories each put a shrew off opening a stretch" {
  land = Land(each(0..4))
  branch = land.branch()
  expect land.profit(branch, hungry, depth: 5) < land.profit(branch, hungry)
  expect land.profit(branch, hungry, toil: 1000) < 0 < land.profit(branch, hungry)
}

test "a stretch that's barely worth opening isn't given up at the first extra leaf" {
  land = Land(each(0..4))
  branch = land.branch()
  break_even = List
    .filled_by(500, k => k * 10)
    .first_where(toil => land.profit(branch, hungry, toil: toil) <= 0)
  expect break_even is some(toil)
    and land.breaking_point(branch, hungry) is some(limit)
    and limit * 10 > toil * 14
}

test "leaves on the loop don't make a new way round them look any better" {
  clear = Land(each(0..4))
  var littered = copy clear
  slow = Leg { ..clear.territory.leg(0, den), time: 900 }
  littered.circuit = clear.circuit.learning(slow) else panic("it starts at the den")
  expect clear.unopened.all(leg => littered.profit(leg, wary) == clear.profit(leg, wary))
}

test "a new path isn't given up until it has had its trial" {
  land = Land(each(0..4))
  expect land.breaking_point(land.branch(), calm, age: trial_ticks - 1) is none
}

test "a stretch of the loop is put up with for longer than a branch" {
  land = Land(each(0..4))
  of_loop = land.breaking_point(land.territory.leg(0, den), calm)
  expect of_loop is some(much)
    and land.breaking_point(land.branch(), calm) is some(little)
    and much > 2 * little
}

test "toil fades by half in two minutes, and a visit doesn't bring it back" {
  var entry = Entry { visited_at: 0, toil: 400 }
  expect entry.cost(0) == 200 and entry.cost(3600) == 100
  entry.visit(3600)
  expect entry.cost(3600) == 100
}

test "a stretch is a branch if it's the only way to somewhere, and otherwise a shortcut" {
  land = Land(each(0..4))
  for leg in land.unopened {
    larger = land.circuit.learning(leg) else panic("it starts on the loop")
    is_new_place = leg.to >= 8
    expect role(:shortcut, larger, land.circuit) == if is_new_place { :branch } else { :shortcut }
  }
}
