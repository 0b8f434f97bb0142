import ./helpers { specimen }

test "a temper's standing adds up its own shrews' books and bellies, and no others" {
  shrews = [
    specimen(:fussy, 3000, [10, 30, 60, 0, 0], Score { clean: 2, tripped: 1 }),
    specimen(:easygoing, 6000, [50, 2, 28, 10, 10], Score { tripped: 4 }),
    specimen(:fussy, 1000, [10, 7, 60, 3, 20], Score { clean: 3, tripped: 2 }),
  ]

  expect Standing(shrews, :fussy)
    == Standing { temper: :fussy, score: Score { clean: 5, tripped: 3 }, sweeping: 19, belly: 33 }
  expect Standing(shrews, :easygoing)
    == Standing { temper: :easygoing, score: Score { tripped: 4 }, sweeping: 2, belly: 100 }
  expect Standing(shrews, :steady)
    == Standing { temper: :steady, score: Score {}, sweeping: 0, belly: 0 }
}
