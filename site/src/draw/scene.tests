// These tests look in the page's picture for what's drawn to explain the wood.
import shading { Vec2 }
import test_tabs { TestColor }
import ../looking { color_of, is_in_view, open_wood, pan_to, run_together, show, skip, twin }
import ../upkeep { Verdict }

with test_tabs

fn is_color_for(verdict: Verdict, color: TestColor) -> Bool {
  match verdict {
    :on_trial => color.r > 180 and color.g > 170 and color.b < 130
    :needed => color.r > 180 and color.g > 180 and color.b > 180
    :too_costly => color.r > color.g + 60 and color.b > color.g + 60
    :worth_it => color.g > color.r + 40 and color.g > color.b + 40
  }
}

test "each stretch that the watched shrew keeps has its verdict's signs on the ground" {
  set_time_limit(240s)
  tab = open_wood()
  var world = twin()
  tab.press("p")
  run_together(tab, edit world, 30s)

  // The nearest shrew that has three of the verdicts.
  varied =
    world.wood.shrews.filter(one => Set.of(one.verdicts(world.wood.now).map(v => v.1)).size >= 3)
  shrew = varied.min_by(one => (one.at() - world.camera.center()).length()) else panic("some do")
  pan_to(tab, edit world, shrew.territory.center)
  tab.press("w")
  world.obey(:watch(400, 280))
  skip(tab, 2s)
  for _ in 0..20 { world.advance(0.1, pace: 0) }
  show(tab)

  signs = Signs(shrew, world.wood.shrews, world.wood.now).on_banks
  for (_, verdict) in shrew.verdicts(world.wood.now) {
    places = signs
      .filter(sign => sign.verdict == verdict and is_in_view(world, sign.at))
      .map(sign => if verdict == :on_trial { sign.at + sign.along * 0.53 } else { sign.at })
    expect places.size > 0
    expect 10 * places.count(at => is_color_for(verdict, color_of(tab, world, at)))
      >= 8 * places.size
  }
}
