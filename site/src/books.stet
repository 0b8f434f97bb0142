// A shrew's books: how it has spent each of its ticks, and how its runs have gone.
import ./score { Score }

pub table Heading | label: Str {
  eating          | "Eating"
  sweeping        | "Sweeping"
  walking         | "Walking"
  resting         | "Resting"
  scared          | "Scared"
}

pub type Books { ticks: [Int; 5] = [0; 5], pub readonly score: Score = Score {} }

pub fn Books.new() -> Books { Books {} }

pub fn Books.under(self, heading: Heading) -> Int { @ticks[Int(heading)] }

pub fn Books.total(self) -> Int {
  @under(:eating) + @under(:sweeping) + @under(:walking) + @under(:resting) + @under(:scared)
}

pub fn Books.add_tick(edit self, heading: Heading) { @ticks[Int(heading)] += 1 }

pub fn Books.add_run(edit self, is_clean: Bool) { @score.add(is_clean) }

// A part of a whole, to the nearest percent. Nothing is 0% of nothing.
pub fn percent(part: Int, whole: Int) -> Int {
  claim if 0 <= part <= whole and whole > 0 { 2 * (result * whole - 100 * part).abs() <= whole }

  if whole == 0 { 0 } else { (200 * part + whole) / (2 * whole) }
}

expect [percent(1, 3), percent(2, 3), percent(1, 200), percent(1, 201)] == [33, 67, 1, 0]
expect percent(0, 0) == 0
