import random
import ./books { books_of }
import ./helpers { drop_leaf, even_litter }
import ./plots { Plot }
import ./shrew { caught_out, first_seen, specimen, with_belly }
import ./territory { Territory }

// Scares a shrew that has leaves at these steps of its way to cover. Returns what its card says
// from then until it comes out, and its wariness at that time.
fn story_of_a_scare(leaves: [Int]) -> (List<Text>, Int) {
  var rng = random.new(1), litter = even_litter(0), now = 0
  var shrew = Shrew(Territory(Plot(0, 0), edit rng), :steady, edit rng)
  while (shrew.planned_escape().spans.first()?.steps else 0) < 20 {
    now += 1
    shrew.step(now, edit litter, edit rng)
  }

  for step in leaves {
    drop_leaf(edit litter, shrew.planned_escape().spans[0].at(step))
  }

  var story = List<Text>()
  shrew.startle(now)
  while shrew.activity is :fleeing(_) | :hiding(_) {
    words = Portrait(shrew, 0, now).doing
    if not story.has(words) { story.push(words) }
    now += 1
    shrew.step(now, edit litter, edit rng)
  }

  (story, Portrait(shrew, 0, now).wariness)
}

// A steady shrew's wariness is 45, and a fright wears off by 1 in every 90 ticks of hiding.
test "the card tells of a clean run" {
  expect story_of_a_scare([]) == (["Running for cover!", "Hiding after a clean run"], 45 + 15 - 2)
}

test "the card tells of a run through leaves, and of the worse fright" {
  expect story_of_a_scare([7, 16])
    == (["Running for cover!", "Tripped by a leaf!", "Hiding after 2 stumbles"], 45 + 40 - 4)
}

test "a shrew that's scared before its first step ducks back, but one step out makes a clean run" {
  (steps, words) = each((0, "Ducked back under cover"), (1, "Hiding after a clean run"))
  var rng = random.new(1), litter = even_litter(0), now = 0, ticks_hidden = 0
  var shrew = Shrew(Territory(Plot(0, 0), edit rng), :steady, edit rng)
  while not (shrew.activity is :walking(trip) and trip.step == steps) {
    now += 1
    shrew.step(now, edit litter, edit rng)
  }

  shrew.startle(now)
  shrew.step(now, edit litter, edit rng)
  expect Portrait(shrew, 0, now).wariness == 45 + 15
  while Portrait(shrew, 0, now).doing == words {
    ticks_hidden += 1
    now += 1
    shrew.step(now, edit litter, edit rng)
  }

  expect ticks_hidden == 5 * 30 and shrew.activity is :walking(_)
}

test "the card says that a shrew sweeps or looks for ants whenever it does" {
  var rng = random.new(1), litter = even_litter(1), sweeping = Set<Text>(), eating = Set<Text>()
  var shrew = Shrew(Territory(Plot(0, 0), edit rng), :steady, edit rng)
  for now in 1..6000 {
    (belly, flights) = (shrew.belly, litter.flights.size)
    shrew.step(now, edit litter, edit rng)
    words = Portrait(shrew, 0, now).doing
    if litter.flights.size > flights { sweeping.add(words) }
    if shrew.belly > belly { eating.add(words) }
  }

  expect sweeping == Set.of(["Sweeping as it goes", "Opening a new path"])
  expect eating == Set.of(["Looking for ants"])
}

test "the card gives the five shares of a shrew's time, and its runs" {
  books = books_of([900, 450, 1200, 150, 300], Score { clean: 2, tripped: 1 })
  portrait = Portrait(specimen(:steady, 3000, books), 0, 3000)
  expect portrait.shares
    == [(:eating, 30), (:sweeping, 15), (:walking, 40), (:resting, 5), (:scared, 10)]
  expect (portrait.score.clean, portrait.score.runs()) == (2, 3)
}

test "the card's four counts are those of the verdicts, and add up to the stretches that are kept" {
  var rng = random.new(each(0..3)), litter = even_litter(2), seen = Set<Verdict>()
  var shrew = Shrew(Territory(Plot(0, 0), edit rng), :steady, edit rng)
  for now in 1..6000 {
    shrew.step(now, edit litter, edit rng)
    litter.settle(edit rng)
    if now % 50 != 0 { continue }
    portrait = Portrait(shrew, 0, now)
    expect portrait.verdicts.sum(one => one.1) == portrait.stretches
    expect 2 * portrait.stretches == shrew.network.legs.size
    for (verdict, count) in portrait.verdicts {
      expect 2 * count
        == shrew.network.legs.count(leg => shrew.verdict(leg.stretch, now) == verdict)
      if count > 0 { seen.add(verdict) }
    }
  }

  expect seen.size >= 3
}

test "the card speaks of the blue line only while the shrew has a way that it would run" {
  resting = first_seen(one => one.activity is :resting(_))
  var shrew = caught_out(resting, false), rng = random.new(1), litter = even_litter(0)
  expect Portrait(shrew, 0, 0).has_way_out
  expect not Portrait(resting, 0, 0).has_way_out
  expect not Portrait(caught_out(resting, true), 0, 0).has_way_out
  shrew.startle(0)
  for now in 1..150 {
    expect not Portrait(shrew, 0, now).has_way_out
    shrew.step(now, edit litter, edit rng)
  }

  expect shrew.activity is :hiding(_)
}

test "the card says that a shrew is eating its handful, on a walk too, until the rest crawl away" {
  var rng = random.new(1), litter = even_litter(0)
  out = each(first_seen(one => one.activity is :eating), first_seen(one => one.is_sweeping()))
  var shrew = with_belly(out, 5400)
  shrew.offer_ants()
  for now in 1..=120 {
    shrew.step(now, edit litter, edit rng)
    portrait = Portrait(shrew, 0, now)
    expect (portrait.doing, portrait.ants_left) == ("Eating your ants", 300 - now)
  }

  shrew.step(121, edit litter, edit rng)
  portrait = Portrait(shrew, 0, 121)
  expect portrait.ants_left == 0 and portrait.doing != "Eating your ants"
}
