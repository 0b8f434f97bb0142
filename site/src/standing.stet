// How the shrews of one temper have got on across the whole wood, since its first tick.
import fields
import ./books { percent }
import ./score { Score }
import ./shrew { Shrew, Temper, full_belly }

// `sweeping` is their share of time, and `belly` how full they are now on average, both in percent.
pub data Standing { temper: Temper, score: Score, sweeping: Int, belly: Int }

pub Standing is fields.Fields

pub fn Standing.new(shrews: [Shrew], temper: Temper) -> Standing {
  claim result.temper == temper
  claim result.score.clean
    == shrews.sum(one => if one.temper == temper { one.books.score.clean } else { 0 })
  claim result.score.tripped
    == shrews.sum(one => if one.temper == temper { one.books.score.tripped } else { 0 })

  var score = Score {}, sweeping = 0, ticks = 0, bellies = 0, room = 0
  for shrew in shrews {
    if shrew.temper != temper { continue }
    score.clean += shrew.books.score.clean
    score.tripped += shrew.books.score.tripped
    sweeping += shrew.books.under(:sweeping)
    ticks += shrew.books.total()
    bellies += shrew.belly
    room += full_belly
  }

  Standing { temper, score, sweeping: percent(sweeping, ticks), belly: percent(bellies, room) }
}
