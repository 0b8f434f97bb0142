// These tests choose a shrew, and look for what's then drawn around it.
import test_tabs { TestColor, css, wait }
import ../draw/verges { Signs }
import ../helpers { pixel_of }
import ../shrew { Shrew }
import ../upkeep { Verdict }
import ./looking {
  click_at, click_on, color_of, glide, is_blue, is_in_view, open_laptop, open_wood, pan_to,
  ring_around, run, run_together, show, skip, twin,
}

with test_tabs

test "as the page opens, Tatu's lowest nest is Tatu's, its neighbor is Pili, and W watches Tatu" {
  set_time_limit(240s)
  tab = open_laptop()
  for key in ["p", "3"] { tab.press(key) }
  (pixel, title) = each(
    (some((676.0, 449.0)), "Tatu, the easygoing one"),
    (some((728.0, 471.0)), "Pili, the steady one"),
    (none, "Tatu, the easygoing one"),
  )

  if pixel is some((x, y)) { click_at(tab, x, y) } else { tab.press("w") }
  skip(tab, 400ms)
  expect tab.texts(css(".watched h2")) == [title]
}

// Near its cover, a shrew's way out is hidden by the plant and by the shrew itself.
fn is_opening_far_out(shrew: Shrew) -> Bool {
  shrew.activity is :walking(trip)
    and trip.chore == :opening
    and shrew.planned_escape().spans.sum(span => span.steps) > 40
}

test "a tap on a shrew closes in on it, rings it, shows its way out and tells of it" {
  set_time_limit(180s)
  tab = open_wood()
  var world = twin()
  busy = world.wood.shrews.filter(is_opening_far_out)
  tapped = busy.min_by(one => (one.at() - world.camera.center()).length()) else panic("one is busy")
  pan_to(tab, edit world, tapped.at())
  (x, y) = pixel_of(world, tapped.at())
  tab.click("Watch one")
  click_on(tab, world, tapped.at())
  world.obey(:watch(x, y))
  skip(tab, 1800ms)
  show(tab)
  run(edit world, 2s)

  number = world.watched else panic("a shrew is being watched")
  (shrew, pose) = (world.wood.shrews[number], world.poses[number])
  expect shrew.territory.center == tapped.territory.center
  ring = ring_around(pose.at - pose.facing * 0.8, 4.4, count: 12)
  expect ring.count(at => color_of(tab, world, at).b > 150) >= 6
  way_out = shrew.planned_escape().spans
    .flat_map(span => List.filled_by(4, k => span.at(span.steps * k / 4)))
  expect way_out.any(at => is_blue(color_of(tab, world, at)))

  expect tab.has_text(css(".watched h2"), ", the {shrew.temper.name} one")
  expect tab.texts(css(".doing")) == ["Opening a new path"]
  expect tab.has_text(css(".paths"), "It keeps {shrew.network.legs.size / 2} stretches.")
  belly = (tab.attribute(css("[aria-label=Belly]"), "aria-valuenow") else "").to_int() else -9
  expect (belly - shrew.belly / 60).abs() <= 1
  expect tab.attribute(css("[aria-label=Wariness]"), "aria-valuenow") == "{shrew.temper.care}"

  tab.set_gpu_drawing(false)
  tab.click("Stop watching")
  wait(400ms)
  expect tab.count(css(".watched")) == 0
}

fn is_color_for(verdict: Verdict, color: TestColor) -> Bool {
  match verdict {
    :on_trial => color.r > 180 and color.g > 170 and color.b < 130
    :needed => color.r > 180 and color.g > 180 and color.b > 180
    :too_costly => color.r > color.g + 60 and color.b > color.g + 60
    :worth_it => color.g > color.r + 40 and color.g > color.b + 40
  }
}

test "each stretch that the watched shrew keeps has its verdict's signs on the ground" {
  set_time_limit(240s)
  tab = open_wood()
  var world = twin()
  tab.press("p")
  run_together(tab, edit world, 30s)

  // The nearest shrew that has three of the verdicts.
  varied =
    world.wood.shrews.filter(one => Set.of(one.verdicts(world.wood.now).map(v => v.1)).size >= 3)
  shrew = varied.min_by(one => (one.at() - world.camera.center()).length()) else panic("some do")
  pan_to(tab, edit world, shrew.territory.center)
  tab.press("w")
  world.obey(:watch(400, 280))
  glide(tab, edit world)
  show(tab)

  signs = Signs(shrew, world.wood.shrews, world.wood.now).on_banks
  for (_, verdict) in shrew.verdicts(world.wood.now) {
    places = signs
      .filter(sign => sign.verdict == verdict and is_in_view(world, sign.at))
      .map(sign => if verdict == :on_trial { sign.at + sign.along * 0.53 } else { sign.at })
    expect places.size > 0
    expect 10 * places.count(at => is_color_for(verdict, color_of(tab, world, at)))
      >= 8 * places.size
  }
}
