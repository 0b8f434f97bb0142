import ./helpers { Scene, caught_out, drop_leaf, first_seen, specimen, with_belly }

fn Scene.portrait(self) -> Portrait { Portrait(@shrew, 0, @now) }

// Scares a shrew that has leaves at these steps of its way to cover. Returns what its card says
// from then until it comes out, and its wariness at that time.
fn story_of_a_scare(leaves: [Int]) -> (List<Text>, Int) {
  var scene = Scene(1, :steady, 0), story = List<Text>()
  while (scene.shrew.planned_escape().spans.first()?.steps else 0) < 20 { scene.run(1) }
  for step in leaves {
    drop_leaf(edit scene.litter, scene.shrew.planned_escape().spans[0].at(step))
  }

  scene.shrew.startle(scene.now)
  while scene.shrew.activity is :fleeing(_) | :hiding(_) {
    words = scene.portrait().doing
    if not story.has(words) { story.push(words) }
    scene.run(1)
  }

  (story, scene.portrait().wariness)
}

// A steady shrew's wariness is 45, and a fright wears off by 1 in every 90 ticks of hiding.
test "the card tells of a clean run" {
  expect story_of_a_scare([]) == (["Running for cover!", "Hiding after a clean run"], 45 + 15 - 2)
}

test "the card tells of a run through leaves, and of the worse fright" {
  expect story_of_a_scare([7, 16])
    == (["Running for cover!", "Tripped by a leaf!", "Hiding after 2 stumbles"], 45 + 40 - 4)
}

test "a shrew that's scared before its first step ducks back, but one step out makes a clean run" {
  (steps, words) = each((0, "Ducked back under cover"), (1, "Hiding after a clean run"))
  var scene = Scene(1, :steady, 0), ticks_hidden = 0
  while not (scene.shrew.activity is :walking(trip) and trip.step == steps) { scene.run(1) }
  scene.shrew.startle(scene.now)
  scene.run(1)
  expect scene.portrait().wariness == 45 + 15
  while scene.portrait().doing == words {
    ticks_hidden += 1
    scene.run(1)
  }

  expect ticks_hidden == 5 * 30 and scene.shrew.activity is :walking(_)
}

test "the card says that a shrew sweeps or looks for ants whenever it does" {
  var scene = Scene(1, :steady, 1), sweeping = Set<Text>(), eating = Set<Text>()
  for _ in 1..6000 {
    belly = scene.shrew.belly
    scene.run(1)
    words = scene.portrait().doing
    if scene.litter.flights.any(flight => flight.cause == :swept and flight.age == 1) {
      sweeping.add(words)
    }

    if scene.shrew.belly > belly { eating.add(words) }
  }

  expect sweeping == Set.of(["Sweeping as it goes", "Opening a new path"])
  expect eating == Set.of(["Looking for ants"])
}

test "the card gives the five shares of a shrew's time, and its runs" {
  shrew = specimen(:steady, 3000, [900, 450, 1200, 150, 300], Score { clean: 2, tripped: 1 })
  portrait = Portrait(shrew, 0, 3000)
  expect portrait.shares
    == [(:eating, 30), (:sweeping, 15), (:walking, 40), (:resting, 5), (:scared, 10)]
  expect (portrait.score.clean, portrait.score.runs()) == (2, 3)
}

test "the card's four counts are those of the verdicts, and add up to the stretches that are kept" {
  var scene = Scene(each(0..3), :steady, 2), seen = Set<Verdict>()
  for _ in 1..120 {
    scene.run(50)
    (shrew, portrait) = (scene.shrew, scene.portrait())
    expect portrait.verdicts.sum(one => one.1) == portrait.stretches
    expect 2 * portrait.stretches == shrew.network.legs.size
    for (verdict, count) in portrait.verdicts {
      expect 2 * count
        == shrew.network.legs.count(leg => shrew.verdict(leg.stretch, scene.now) == verdict)
      if count > 0 { seen.add(verdict) }
    }
  }

  expect seen.size >= 3
}

test "the card speaks of the blue line only while the shrew has a way that it would run" {
  resting = first_seen(one => one.activity is :resting(_))
  var scene = Scene.of(caught_out(resting, false))
  expect scene.portrait().has_way_out
  expect not Portrait(resting, 0, 0).has_way_out
  expect not Portrait(caught_out(resting, true), 0, 0).has_way_out
  scene.shrew.startle(0)
  for _ in 1..150 {
    expect not scene.portrait().has_way_out
    scene.run(1)
  }

  expect scene.shrew.activity is :hiding(_)
}

test "the card says that a shrew is eating its handful, on a walk too, until the rest crawl away" {
  out = each(first_seen(one => one.activity is :eating), first_seen(one => one.is_sweeping()))
  var scene = Scene.of(with_belly(out, 5400))
  scene.shrew.offer_ants()
  for _ in 0..120 {
    scene.run(1)
    portrait = scene.portrait()
    expect (portrait.doing, portrait.ants_left) == ("Eating your ants", 300 - scene.now)
  }

  scene.run(1)
  expect scene.portrait().ants_left == 0 and scene.portrait().doing != "Eating your ants"
}
