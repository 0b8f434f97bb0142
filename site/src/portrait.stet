// One shrew, put into words for the card that's shown while it's being watched.
import ./books { Heading, percent }
import ./score { Score }
import ./shrew { Decision, Shrew, Temper }
import ./territory { Kind }
import ./trip { Chore }
import ./upkeep { Verdict }

const names: List<Text> = [
  "Sefu", "Tatu", "Zuri", "Pili", "Kito", "Asha", "Juma", "Neema", "Baraka", "Imani", "Moyo",
  "Siti", "Tumaini",
]

// `fullness`, `wariness` and the `shares` of its time run from 0 to 100. `verdicts` has how many of
// its stretches get each one.
pub data Portrait {
  name: Text,
  temper: Temper,
  doing: Text,
  fullness: Int,
  wariness: Int,
  ants_left: Int,
  shares: List<(Heading, Int)>,
  score: Score,
  stretches: Int,
  verdicts: List<(Verdict, Int)>,
  news: Text,
  has_way_out: Bool,
}

pub fn Portrait.new(shrew: Shrew, number: Size, now: Int) -> Portrait {
  (mood, books, kept) = (shrew.mood(now), shrew.books, shrew.verdicts(now))
  Portrait {
    name: names[number % names.size],
    temper: shrew.temper,
    doing: doing(shrew),
    fullness: 100 - mood.hunger,
    wariness: min(mood.wariness, 100),
    ants_left: shrew.handful,
    shares: Heading.all.map(heading => (heading, percent(books.under(heading), books.total()))),
    score: books.score,
    stretches: kept.size,
    verdicts: Verdict.all.map(verdict => (verdict, kept.count(one => one.1 == verdict))),
    news: shrew.last_decision.map(news) else "",
    has_way_out: shrew.way_out() is not none,
  }
}

fn doing(shrew: Shrew) -> Text {
  if shrew.handful > 0 and shrew.is_eating() { return "Eating your ants" }
  match shrew.activity {
    :resting(_) => "Resting under cover"
    :eating => "Looking for ants"
    :walking(trip) => manner(trip.chore)
    :fleeing(escape) if escape.is_stumbling() => "Tripped by a leaf!"
    :fleeing(_) => "Running for cover!"
    :hiding(hiding) if not hiding.escape.is_run() => "Ducked back under cover"
    :hiding(hiding) if hiding.escape.is_clean() => "Hiding after a clean run"
    :hiding(hiding) => "Hiding after {hiding.escape.stumbles.size.with_noun("stumble", "stumbles")}"
  }
}

table manner(chore: Chore) -> Str {
  :passing    => "Hurrying on without sweeping"
  :tidying    => "Sweeping as it goes"
  :opening    => "Opening a new path"
  :scrambling => "Scrambling through deep leaves"
}

fn news(decision: Decision) -> Text {
  match decision {
    :opened(kind) => "It last opened {noun(kind)}."
    :gave_up(kind) => "It gave up {noun(kind)} that cost too much to sweep."
  }
}

table noun(kind: Kind) -> Str {
  :circuit  => "a part of its loop"
  :branch   => "a branch"
  :shortcut => "a shortcut"
}

expect news(:opened(:shortcut)) == "It last opened a shortcut."
expect news(:gave_up(:branch)) == "It gave up a branch that cost too much to sweep."
