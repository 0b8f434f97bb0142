// The figures that the page shows. The page gets a copy, so that its views never read the wood.
import ./portrait { Portrait }
import ./shrew { Temper }
import ./standing { Standing }
import ./tally { Tally }
import ./world { World }

pub data Report {
  shrews: Int,
  sweeping: Int,
  eating: Int,
  tally: Tally,
  standings: List<Standing>,
  watched: Portrait?,
  can_zoom_in: Bool,
  can_zoom_out: Bool,
}

pub fn Report.new(world: World) -> Report {
  wood = world.wood
  Report {
    shrews: wood.shrews.size,
    sweeping: wood.shrews.count(shrew => shrew.is_sweeping()),
    eating: wood.shrews.count(shrew => shrew.activity is :eating),
    tally: wood.tally,
    standings: Temper.all.reversed().map(temper => Standing(wood.shrews, temper)),
    watched: world.watched.map(k => Portrait(wood.shrews[k], k, wood.now)),
    can_zoom_in: world.camera.can_zoom_in(),
    can_zoom_out: world.camera.can_zoom_out(),
  }
}
