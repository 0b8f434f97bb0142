import shading { vec2 }
import ../first_litter
import ../helpers { Scene, drop_leaf, even_litter }
import ../territory { sketch }

// ## Sweeping

// How many walks in 100 it sets out to sweep, while its belly and its fright are held steady.
fn percent_swept(seed: Int, temper: Temper, belly: Belly, fright: Int) -> Int {
  var scene = Scene(seed, temper, 0), walks = 0, sweeps = 0
  while walks < 300 {
    (scene.shrew.belly, scene.shrew.calm_at) = (belly, scene.now + fright * ticks_per_fright)
    scene.run(1)
    if scene.shrew.activity is :walking(trip) and trip.step == 0 and trip.chore != :opening {
      walks += 1
      if trip.chore == :tidying { sweeps += 1 }
    }
  }

  100 * sweeps / walks
}

test "a hungry shrew sweeps less than half as often as a full one" {
  seed = each(0..3)
  expect 2 * percent_swept(seed, :steady, 0, 0) < percent_swept(seed, :steady, full_belly, 0)
}

test "a frightened shrew sweeps far more often than a calm one" {
  seed = each(0..3)
  expect percent_swept(seed, :easygoing, 3000, 40) > 2 * percent_swept(seed, :easygoing, 3000, 0)
}

// ## Opening and giving up

// The richness of all the spots that it keeps a path to, after a while with its belly held steady.
fn food_in_reach(seed: Int, belly: Belly) -> Int {
  var scene = Scene(seed, :easygoing, 0)
  scene.litter = first_litter.new(vec2(112, 88), [scene.shrew], 0, edit scene.rng)
  for _ in 0..3000 {
    scene.shrew.belly = belly
    scene.run(1)
  }

  var food = 0
  for junction, spot in scene.shrew.territory.spots {
    if scene.shrew.network.reaches_cover(junction) { food += spot.food }
  }

  food
}

test "hungry shrews open paths to more food than full ones do" {
  seeds = List.filled_by(10, seed => seed)
  expect seeds.sum(seed => food_in_reach(seed, 0))
    > seeds.sum(seed => food_in_reach(seed, full_belly)) + 20
}

fn Scene.shortcuts(self) -> Int {
  var count = 0
  for stretch, line in @shrew.territory.stretches {
    if not @shrew.network.has(stretch) { continue }
    smaller = @shrew.network.forgetting(stretch) else continue
    if upkeep.role(line.kind, @shrew.network, smaller) == :shortcut { count += 1 }
  }

  count
}

test "a shrew that's scared again and again opens more shortcuts than one that's left alone" {
  var scared_total = 0, calm_total = 0
  for seed in 0..8 {
    var scared = Scene(seed, :easygoing, 1), calm = Scene(seed, :easygoing, 1)
    for _ in 0..12 {
      _ = scared.scare()
      scared.run(900)
      calm.run(900)
    }

    scared_total += scared.shortcuts()
    calm_total += calm.shortcuts()
  }

  expect scared_total > calm_total + 4
}

test "a shrew gives up a branch that's always being buried, and keeps one that isn't" {
  var spared = Scene(each(1, 2), :steady, 0)
  spared.run(3000)
  branch = spared.shrew.network.legs.first_where(leg => {
    spared.shrew.territory.stretches[leg.stretch].kind == :branch
  }) else panic("it should have a branch")

  span = spared.shrew.territory.span(branch)

  var buried = copy spared, has_given_up = false
  for round in 0..600 {
    drop_leaf(edit buried.litter, span.at(span.steps / 2 + round % (span.steps / 2)))
    buried.run(10)
    spared.run(10)
    has_given_up = has_given_up or not buried.shrew.network.has(branch.stretch)
    expect spared.shrew.network.has(branch.stretch)
  }

  expect has_given_up
}

test "however deep the leaves, a shrew doesn't shut itself in its cover" {
  var scene = Scene(each(0..6), each(Temper.easygoing, Temper.fussy), 5)
  var has_given_up = false
  for _ in 0..100 {
    scene.run(300)
    scene.litter = even_litter(5)
    has_given_up = has_given_up or scene.shrew.last_decision is some(:gave_up(_))
    expect scene.shrew.network.legs.any(leg => leg.from == scene.shrew.junction)
  }

  expect has_given_up
}

test "of the stretches that it could open from a junction, a shrew picks the most profitable" {
  var choices = 0
  for seed in 0..30 {
    var scene = Scene(seed, :easygoing, 0)
    scene.shrew.calm_at = most_fright * ticks_per_fright
    shrew = scene.shrew
    survey = Survey(shrew.territory, shrew.network, shrew.mood(0), 0)
    var profits = Map<Size, Int>()
    for stretch, line in shrew.territory.stretches {
      if shrew.network.has(stretch) or (line.from != den and line.to != den) { continue }
      profit = survey.profit(shrew.territory.leg(stretch, den), shrew.ledger[stretch], scene.litter)
      if profit > 0 { profits[stretch] = profit }
    }

    match shrew.weigh_up(0, scene.litter) {
      :open(leg) => expect profits.get(leg.stretch) == profits.values().max()
      else => expect profits.is_empty()
    }

    if profits.size > 1 { choices += 1 }
  }

  expect choices >= 3
}

test "a shrew that can't give up a costly branch, since it's at the tip, still opens a better way" {
  var tried = 0
  for seed in 0..40 {
    var scene = Scene(seed, :steady, 0)
    scene.shrew.calm_at = most_fright * ticks_per_fright
    for tip in 8..routes.junction_count {
      [branch] = scene.shrew.network.legs.filter(leg => leg.from == tip) else continue
      scene.shrew.junction = tip
      :open(better) = scene.shrew.weigh_up(0, scene.litter) else continue
      var burdened = copy scene
      burdened.shrew.ledger[branch.stretch].toil = 100_000
      burdened.shrew.set_out(0, burdened.litter, edit burdened.rng)
      expect burdened.trip().chore == :opening and burdened.trip().leg == better
      tried += 1
    }
  }

  expect tried >= 3
}

// Whether the larger network has a junction that the smaller doesn't.
fn reaches_more(larger: Network, smaller: Network) -> Bool {
  larger.legs.any(leg => leg.to > refuge and not smaller.legs.any(other => other.to == leg.to))
}

test "a shrew notes each stretch that it opens or gives up, and starts a new one with no grudge" {
  var decisions = List<Decision>()
  for seed in 0..8 {
    var scene = Scene(seed, :fussy, 2)
    for _ in 0..4000 {
      before = copy scene.shrew.network
      scene.run(1)
      (shrew, after) = (scene.shrew, scene.shrew.network)
      for stretch, line in shrew.territory.stretches {
        if before.has(stretch) == after.has(stretch) { continue }
        is_branch = reaches_more(before, after) or reaches_more(after, before)
        kind: Kind = if line.kind == :circuit {
          :circuit
        } else if is_branch {
          :branch
        } else {
          :shortcut
        }

        decision: Decision = if after.has(stretch) { :opened(kind) } else { :gave_up(kind) }
        expect shrew.last_decision == decision and shrew.ledger[stretch].changed_at == scene.now
        if after.has(stretch) { expect shrew.ledger[stretch].toil == 0 }
        decisions.push(decision)
      }
    }
  }

  expect [Kind.branch, :shortcut].all(
    kind => decisions.has(:opened(kind)) and decisions.has(:gave_up(kind))
  )
}

// ## Starving

// A shrew at the far end of a path that goes round three sides of a square from its den, by way of
// junctions 2 and 3. Stretch 3 would be the fourth side, and stretch 4 a branch to junction 5.
fn Scene.on_square(kept: Size, food_on_branch: larder.Food) -> Scene {
  territory = sketch(
    [(20, 20, 0), (90, 70, 0), (40, 20, 4), (40, 40, 4), (20, 40, 0), (20, 50, food_on_branch)],
    [(den, 2), (2, 3), (3, 4), (den, 4), (4, 5)],
  )

  Scene.sketched(territory, kept, 4)
}

// Has it make its decision with this much in its belly. Returns any stretch that it begins to open.
fn Scene.decide(edit self, belly: Belly) -> Size? {
  @shrew.belly = belly
  @shrew.set_out(@now, @litter, edit @rng)
  if @trip().chore.is_new { @trip().leg.stretch } else { none }
}

fn belly_around_a_quarter() -> Belly { each(0, full_belly / 5, 1499, 1500, full_belly) }

test "under a quarter full, a frightened shrew begins no shortcut to a place that it reaches" {
  var scene = Scene.on_square(3, 0)
  scene.terrify()
  belly = belly_around_a_quarter()
  expect scene.decide(belly) == if belly < 1500 { none } else { some(3) }
}

test "a starving shrew still begins a branch to a nest, though a shortcut would be worth more" {
  var scene = Scene.on_square(3, 4)
  scene.terrify()
  belly = belly_around_a_quarter()
  expect scene.decide(belly) == if belly < 1500 { 4 } else { 3 }
}

// A terrified shrew that's far from its den. Stretch 1 would be a short way to its refuge.
fn Scene.near_refuge() -> Scene {
  territory = sketch([(20, 20, 0), (70, 20, 0), (60, 20, 4)], [(den, 2), (2, refuge)])
  var scene = Scene.sketched(territory, 1, 2)
  scene.terrify()
  scene
}

test "under a quarter full, a shrew begins no path to its refuge, though none leads there yet" {
  var scene = Scene.near_refuge()
  belly = belly_around_a_quarter()
  expect scene.decide(belly) == if belly < 1500 { none } else { some(1) }
}

test "however hungry it is, a frightened shrew begins a path to its den if none leads there" {
  territory = sketch([(70, 20, 0), (20, 20, 0), (60, 20, 4)], [(refuge, 2), (2, den)])
  var scene = Scene.sketched(territory, 1, 2)
  scene.terrify()
  expect scene.decide(each(0, full_belly / 5, full_belly / 2)) == 1
}

test "a shrew that begins to starve while it's opening a path to its refuge finishes that" {
  var scene = Scene.near_refuge()
  expect scene.decide(full_belly / 4) == 1
  expect scene.finish_walk(1) == :opening
  expect scene.shrew.belly < full_belly / 4 and scene.shrew.junction == refuge
}

test "a shrew that begins to starve while it's opening a shortcut finishes that" {
  var scene = Scene.on_square(3, 0)
  scene.terrify()
  expect scene.decide(full_belly / 4) == 3
  expect scene.finish_walk(3) == :opening
  expect scene.shrew.belly < full_belly / 4 and scene.shrew.network.has(3)
}

test "under a quarter full, a shrew keeps its only way to a nest, whatever that costs" {
  (belly, food) = (belly_around_a_quarter(), each(0, 4))
  var scene = Scene.on_square(5, food)
  scene.shrew.ledger[4].toil = 100_000
  _ = scene.decide(belly)
  expect scene.shrew.network.has(4) == (belly < 1500 and food > 0)
}

test "a starving shrew still gives up a costly shortcut, if that leaves every nest in reach" {
  var scene = Scene.on_square(5, 4)
  for stretch in [3, 4] { scene.shrew.ledger[stretch].toil = 100_000 }
  _ = scene.decide(full_belly / 5)
  expect not scene.shrew.network.has(3) and scene.shrew.network.has(4)
}

test "a starving shrew that has to keep a costly branch still opens a way to another nest" {
  territory = sketch(
    [(20, 20, 0), (90, 70, 0), (40, 20, 0), (40, 30, 4), (50, 20, 4)],
    [(den, 2), (2, 3), (2, 4)],
  )

  var scene = Scene.sketched(territory, 2, 2)
  scene.shrew.ledger[1].toil = 100_000
  expect scene.decide(full_belly / 5) == 2 and scene.shrew.network.has(1)
}

// ## Verdicts

// A shrew whose only way to one nest is stretch 4, a dead end that it opened at tick 0.
fn Scene.with_branch(belly: Belly, toil: Int) -> Scene {
  var scene = Scene.on_square(5, 4)
  scene.shrew.belly = belly
  scene.shrew.ledger[4] = Entry { visited_at: 0, changed_at: 0, toil }
  scene
}

test "a costly branch is on trial for 30 seconds, and then too costly unless the shrew is starving" {
  (belly, verdict) = each((full_belly / 4, Verdict.too_costly), (full_belly / 5, Verdict.needed))
  var scene = Scene.with_branch(belly, 100_000)

  // It may be at the branch's foot, at its tip, or far from both.
  scene.shrew.junction = each(4, 5, 2)
  expect scene.shrew.verdict(4, 899) == :on_trial and scene.shrew.verdict(4, 900) == verdict
}

test "a branch that costs nothing is worth it, or needed if the shrew is starving" {
  expect Scene.with_branch(full_belly / 2, 0).shrew.verdict(4, 900) == :worth_it
  expect Scene.with_branch(full_belly / 5, 0).shrew.verdict(4, 900) == :needed
}

test "the only way to another stretch is needed at any cost, even if there's cover beyond it" {
  territory = sketch(
    [(20, 20, 0), (80, 20, 0), (40, 20, 4), (60, 20, 4), (60, 40, 4)],
    [(den, 2), (2, 3), (3, each(refuge, 4))],
  )

  var scene = Scene.sketched(territory, 3, 2)
  scene.shrew.ledger[1] = Entry { visited_at: 0, changed_at: 0, toil: each(0, 100_000) }
  expect scene.shrew.verdict(1, 899) == :on_trial and scene.shrew.verdict(1, 900) == :needed
}

// Whether the shrew would give a stretch up, if it stood at either end and that had this much toil.
fn Scene.would_give_up(self, stretch: Size, toil: Int) -> Bool {
  line = @shrew.territory.stretches[stretch]
  [line.from, line.to].any(end => {
    var shrew = Shrew { ..@shrew, junction: end, activity: :eating }, rng = random.new(1)
    for k, _ in @shrew.ledger {
      shrew.ledger[k].toil = if k == stretch { toil } else { 0 }
    }

    shrew.set_out(@now, @litter, edit rng)
    not shrew.network.has(stretch)
  })
}

test "each verdict agrees with what the shrew would really do at the stretch's ends" {
  var seen = Set<Verdict>()
  for seed in 0..6 {
    var scene = Scene(seed, Temper.all[seed % 3], 2)
    for round in 0..12 {
      scene.run(400)
      scene.shrew.belly = [full_belly / 5, full_belly / 2][round % 2]
      verdicts = scene.shrew.verdicts(scene.now)
      expect verdicts.size == scene.shrew.network.legs.size / 2
      for (stretch, verdict) in verdicts {
        entry = scene.shrew.ledger[stretch]
        expected: Verdict = if scene.now - entry.changed_at < 900 {
          :on_trial
        } else if not scene.would_give_up(stretch, 1_000_000) {
          :needed
        } else if scene.would_give_up(stretch, entry.toil) {
          :too_costly
        } else {
          :worth_it
        }

        expect verdict == expected
        seen.add(verdict)
      }
    }
  }

  expect seen.size == 4
}
