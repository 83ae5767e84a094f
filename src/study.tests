import ./samples

test "the sweep foretells each threshold's total" (grid: samples.GridStars, at: Threshold) {
  var study = Study.new(samples.tree_of(samples.from_grid(grid)), 0, Threshold { twentieths: 0 })
  study.set_threshold(at)
  expect study.ledger.total == study.sweep[at.twentieths]
}

test "a higher threshold never takes more work" (grid: samples.GridStars) {
  study = Study.new(samples.tree_of(samples.from_grid(grid)), 0, Threshold { twentieths: 0 })
  expect study.sweep[0].pulls() == grid.size - 1
  expect study.sweep.map(total => total.pulls()).reversed().is_sorted()
}
