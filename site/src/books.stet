// A shrew's books: how it has spent each of its ticks, and how its runs have gone.
import ./tally { Score }

pub table Heading | label: Str {
  eating          | "Eating"
  sweeping        | "Sweeping"
  walking         | "Walking"
  resting         | "Resting"
  scared          | "Scared"
}

pub type Books { ticks: [Int; 5] = [0; 5], pub readonly score: Score = Score {} }

pub fn Books.new() -> Books { Books {} }

pub fn Books.under(self, heading: Heading) -> Int { @ticks[Int(heading)] }

pub fn Books.total(self) -> Int {
  @under(:eating) + @under(:sweeping) + @under(:walking) + @under(:resting) + @under(:scared)
}

pub fn Books.add_tick(edit self, heading: Heading) { @ticks[Int(heading)] += 1 }

pub fn Books.add_run(edit self, is_clean: Bool) { @score.add(is_clean) }
