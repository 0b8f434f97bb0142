// How the shrews of one temper have got on across the whole wood, since its first tick.
import fields
import ./books { percent }
import ./shrew { Shrew, Temper, full_belly }

// `sweeping` is their share of time, and `belly` how full they are now on average, both in percent.
pub data Standing { temper: Temper, clean: Int, runs: Int, sweeping: Int, belly: Int }

pub Standing is fields.Fields

pub fn Standing.new(shrews: [Shrew], temper: Temper) -> Standing {
  claim result.temper == temper
  claim result.clean
    == shrews.sum(one => if one.temper == temper { one.books.score.clean } else { 0 })
  claim result.runs == shrews.sum(one => if one.temper == temper { runs_of(one) } else { 0 })

  var clean = 0, runs = 0, sweeping = 0, ticks = 0, bellies = 0, room = 0
  for shrew in shrews {
    if shrew.temper != temper { continue }
    clean += shrew.books.score.clean
    runs += shrew.books.score.runs()
    sweeping += shrew.books.under(:sweeping)
    ticks += shrew.books.total()
    bellies += shrew.belly
    room += full_belly
  }

  Standing {
    temper,
    clean,
    runs,
    sweeping: percent(sweeping, ticks),
    belly: percent(bellies, room),
  }
}

spec fn runs_of(shrew: Shrew) -> Int { shrew.books.score.clean + shrew.books.score.tripped }
