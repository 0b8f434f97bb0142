// How the shrews of each temper got on in a scare.
import ./score { Score }
import ./shrew { Temper }

// `is_stale` says that a later scare has begun, in which no run has ended yet.
pub type Tally { scores: List<Score>, is_stale: Bool = false }
  claim every score in @scores { score.clean >= 0 and score.tripped >= 0 }

pub fn Tally.new() -> Tally { Tally { scores: List.filled(Temper.all.size, Score {}) } }

pub fn Tally.of(self, temper: Temper) -> Score { @scores[Int(temper)] }

pub spec fn Tally.has_a_run(self) -> Bool {
  any score in @scores { score.clean + score.tripped > 0 }
}

pub fn Tally.total(self) -> Score {
  claim if @has_a_run() { result.clean + result.tripped > 0 }

  Score { clean: @scores.sum(score => score.clean), tripped: @scores.sum(score => score.tripped) }
}

// A scare may bring no run at all, so the figures stay until there's one to take their place.
pub fn Tally.begin_scare(edit self) { @is_stale = true }

pub fn Tally.add(edit self, temper: Temper, is_clean: Bool) {
  claim @has_a_run()

  if @is_stale { self = Tally() }
  @scores[Int(temper)].add(is_clean)
}
