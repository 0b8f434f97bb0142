// How many runs to cover were clean, and how many met a leaf.

pub data Score { clean: Int = 0, tripped: Int = 0 }

pub fn Score.runs(self) -> Int { @clean + @tripped }

pub fn Score.add(edit self, is_clean: Bool) {
  if is_clean { @clean += 1 } else { @tripped += 1 }
}
