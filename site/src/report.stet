// The figures that the page shows. The page gets a copy, so that its views never read the wood.
import ./portrait { Portrait }
import ./shrew { Temper }
import ./standing { Standing }
import ./tally { Tally }
import ./world { World }

// `is_watched_low` says that the watched territory will be low in the window, where a card may be.
pub data Report {
  shrews: Int,
  sweeping: Int,
  eating: Int,
  tally: Tally,
  standings: List<Standing>,
  watched: Portrait?,
  is_watched_low: Bool,
  can_zoom_in: Bool,
  can_zoom_out: Bool,
}

pub fn Report.new(world: World) -> Report {
  wood = world.wood
  Report {
    shrews: wood.shrews.size,
    sweeping: wood.shrews.count(shrew => shrew.is_sweeping()),
    eating: wood.shrews.count(shrew => shrew.is_eating()),
    tally: wood.tally,
    standings: Temper.all.reversed().map(temper => Standing(wood.shrews, temper)),
    watched: world.watched.map(k => Portrait(wood.shrews[k], k, wood.now)),
    is_watched_low: world.watched is some(k)
      and world.camera.stops_short_of(wood.shrews[k].territory.center),
    can_zoom_in: world.camera.can_zoom_in(),
    can_zoom_out: world.camera.can_zoom_out(),
  }
}
