// The figures that the page shows. The page gets a copy, so that its views never read the wood.
import ./tally { Tally }
import ./woodland { Woodland }

pub data Report { shrews: Int, sweeping: Int, eating: Int, tally: Tally }

pub fn Report.new(wood: Woodland) -> Report {
  Report {
    shrews: wood.shrews.size,
    sweeping: wood.shrews.count(shrew => shrew.is_sweeping()),
    eating: wood.shrews.count(shrew => shrew.activity is :eating),
    tally: wood.tally,
  }
}
