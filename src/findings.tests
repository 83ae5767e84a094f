import ./vector { Vector }

// Each star takes 3 pulls in place of 9. One with no error here has no net force.
fn found(errors: [F64?]) -> Findings {
  Findings.new(List.filled_by(errors.size, star => {
    exact = Vector { x: if errors[star] is none { 0.0 } else { 1.0 }, y: 0.0 }
    error = Vector { x: 0.0, y: errors[star] else 0.5 }
    Reading { star, total: Tally { exact, gross: 2.0, error, stars: 9, groups: 1, singles: 2 } }
  }))
}

test "a star with no net force counts in the work, but not among the errors" {
  findings = found([0.25, none, 0.0, 0.5])
  expect (findings.pulls, findings.direct_pulls, findings.without_force) == (12, 36, 1)
  expect findings.saved() == 2.0 / 3.0
  expect findings.list.map(listing => (listing.star, listing.error, listing.pulls))
    == [(3, 0.5, 3), (0, 0.25, 3), (2, 0.0, 3)]
  expect findings.percentile(50) == 0.25 and findings.count_over(:loose) == 2
}

test "with no net force at all there's no percentile" {
  findings = found([none, none])
  expect findings.percentile(50) is none and findings.list.is_empty()
}

test "the pth percentile of n errors is the ⌈pn/100⌉th smallest" {
  (count, median, high) = each(
    (1, 1, 1),
    (2, 1, 2),
    (3, 2, 3),
    (99, 50, 99),
    (100, 50, 99),
    (101, 51, 100),
    (200, 100, 198),
  )
  findings = found(List.filled_by(count, star => some(F64(count - star))))
  expect findings.percentile(50) == F64(median) and findings.percentile(99) == F64(high)
  expect findings.percentile(100) == F64(count)
}

test "the list has the largest error first, and equal errors by number" (levels: List<u8>) {
  // Some are a little off their level, as rounding would leave them.
  errors = levels.map(level => some(F64(level % 4) * (1.0 + 1e-15 * F64(level / 64))))
  stars: List<StarId> = List.filled_by(levels.size, star => star)
  expect found(errors).list.map(listing => listing.star)
    == stars.sorted_by(star => (-Int(levels[star] % 4), star))
}

test "an error is over the budget if it's larger at all" {
  (budget, limit) = each((Budget.usual, 0.01), (Budget.tight, 0.001), (Budget.loose, 0.1))
  (level, above) = (found([limit]), found([limit.nextafter(1.0)]))
  expect level.count_over(budget) == 0 and level.meets(budget)
  expect above.count_over(budget) == 1 and not above.meets(budget)
}

test "a threshold meets the budget with one star in a hundred over it, but no more" {
  (within, over) = (each(0, 98, 99, 197, 198), each(0..=3))
  findings = found(List.filled(over, some(0.02)) + List.filled(within, some(0.005)) + [none])
  expect findings.meets(:usual) == (100 * over <= within + over)
}

test "the advice stops short of the first threshold that fails, whatever the higher ones do" {
  failing = each(1..=40)
  by_threshold = List.filled_by(41, at => found([if at == failing { 0.05 } else { 0.0 }]))
  expect advise(by_threshold, :usual).twentieths == failing - 1
  expect advise(by_threshold, :loose).twentieths == 40
}
