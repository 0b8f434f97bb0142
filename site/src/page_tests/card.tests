// These tests read the card in the page, on a laptop and on a phone.
import test_tabs { BrowserTab, css, wait }
import ../books { Heading }
import ../upkeep { Verdict }
import ./looking {
  click_on, glide, laptop_twin, open_laptop, open_phone, open_wood, pan_to, run_together, skip,
  twin,
}

with test_tabs

test "the card gives the watched shrew's shares, runs and verdicts, and its blue line while it has one" {
  set_time_limit(240s)
  tab = open_wood()
  var world = twin()
  for key in ["p", "h", "w"] { tab.press(key) }
  world.obey(:press(:hawk, 400, 280))
  world.obey(:lift)
  world.obey(:watch(400, 280))
  glide(tab, edit world)
  number = world.watched else panic("a shrew is being watched")
  expect tab.has_text(css(".watched"), "The blue line is the way that it would run now.")

  run_together(tab, edit world, 4s)
  expect tab.has_text(css(".doing"), "Hiding") and not tab.has_text(css(".watched"), "blue line")

  run_together(tab, edit world, 30s)
  (shrew, now) = (world.wood.shrews[number], world.wood.now)
  expect tab.texts(css(".shares dt")) == ["Eating", "Sweeping", "Walking", "Resting", "Scared"]
  shares = Heading.all.map(heading => F64(100 * shrew.books.under(heading)) / F64(now))
  expect tab.texts(css(".shares dd")) == shares.map(share => "{share.to_fixed(0)}%")
  expect tab.texts(css(".record")) == ["Runs: {shrew.books.score.clean} clean of 1"]
  expect tab.texts(css(".verdicts dt")) == ["On trial", "Needed", "Too costly", "Worth it"]
  kept = shrew.verdicts(now)
  expect tab.texts(css(".verdicts dd"))
    == Verdict.all.map(verdict => "{kept.count(one => one.1 == verdict)}")
}

fn parts_shown(tab: BrowserTab) -> List<Text> {
  classes: List<Text> = ["doing", "shares", "record", "verdicts", "scare", "standings"]
  classes.filter(class => tab.is_visible(css(".{class}")))
}

test "on a phone, each part of the card and the folded summary can be reached by touch" {
  set_time_limit(180s)
  tab = open_phone()
  tab.press("h")
  tab.press("w")
  skip(tab, 4s)
  tab.press("p")
  expect parts_shown(tab) == ["doing"]
  tab.tap("Books")
  expect parts_shown(tab) == ["shares", "record"]
  tab.tap("Paths")
  expect parts_shown(tab) == ["verdicts"]
  tab.tap("Summary")
  expect parts_shown(tab) == ["verdicts", "scare"]
  tab.tap("Summary")
  expect parts_shown(tab) == ["verdicts"]
  tab.tap("All scares")
  expect parts_shown(tab) == ["verdicts", "standings"]
}

// ## Offering ants

fn ants_left(tab: BrowserTab) -> List<Text> { tab.texts(css(".ants")) }

fn belly_shown(tab: BrowserTab) -> Text? {
  tab.attribute(css("[aria-label=Belly]"), "aria-valuenow")
}

test "A offers ants while the wood is paused, and once it runs the card counts them down to none" {
  set_time_limit(240s)
  tab = open_wood()
  var world = twin()

  // Nobody is being watched for this first offer.
  for key in ["p", "a", "w"] { tab.press(key) }
  world.obey(:watch(400, 280))
  glide(tab, edit world)
  number = world.watched else panic("a shrew is being watched")
  while world.wood.shrews[number].activity is not :eating { run_together(tab, edit world, 200ms) }
  belly = world.wood.shrews[number].belly
  expect ants_left(tab) == [] and belly_shown(tab) == "{belly / 60}"

  tab.press("a")
  world.obey(:offer_ants)
  wait(35ms)
  expect ants_left(tab) == ["Ants left: 300"]
  skip(tab, 2s)
  expect ants_left(tab) == ["Ants left: 300"] and belly_shown(tab) == "{belly / 60}"

  run_together(tab, edit world, 2s)
  expect ants_left(tab) == ["Ants left: 240"] and belly_shown(tab) == "{(belly + 300) / 60}"
  expect tab.texts(css(".doing")) == ["Eating your ants"]
  tab.click("Offer ants")
  world.obey(:offer_ants)
  wait(35ms)
  expect ants_left(tab) == ["Ants left: 300"]

  while world.wood.shrews[number].handful > 0 {
    expect ants_left(tab) == ["Ants left: {world.wood.shrews[number].handful}"]
    run_together(tab, edit world, 3s)
  }

  expect not tab.has_text(css(".watched"), "Ants left")
}

test "P, W and A give Tatu a handful of 300, and the wood's first shrew none" {
  set_time_limit(240s)
  tab = open_laptop()
  for key in ["p", "w", "a"] { tab.press(key) }
  skip(tab, 2s)
  expect tab.has_text(css(".watched h2"), "Tatu") and ants_left(tab) == ["Ants left: 300"]

  // The first shrew lives in the top left corner.
  var world = laptop_twin()
  world.obey(:zoom(0))
  tab.click("Show all")
  glide(tab, edit world)
  first = world.wood.shrews[0].at()
  pan_to(tab, edit world, first)
  tab.press("3")
  click_on(tab, world, first)
  skip(tab, 400ms)
  expect tab.has_text(css(".watched h2"), "Sefu") and ants_left(tab) == []
}

test "a hiding shrew keeps its handful while another is watched, whose card has no ants" {
  set_time_limit(180s)
  tab = open_wood()
  for key in ["h", "w"] { tab.press(key) }
  skip(tab, 4s)
  tab.press("p")
  name = tab.texts(css(".watched h2"))
  expect tab.has_text(css(".doing"), "Hiding")
  tab.click("Offer ants")

  for _ in 0..6 { tab.press("right") }
  for key in ["w", "p"] { tab.press(key) }
  skip(tab, 400ms)
  expect tab.texts(css(".watched h2")) != name and ants_left(tab) == []

  for _ in 0..6 { tab.press("left") }
  tab.press("w")
  skip(tab, 400ms)
  expect tab.texts(css(".watched h2")) == name and tab.has_text(css(".doing"), "Hiding")
  expect ants_left(tab) == ["Ants left: 300"]
}
