import ./catalog
import ./gravity { StarId, Stars }
import ./model
import ./samples
import ./scatter { Recipe, Shape }
import ./walk { Threshold }

fn ledger_of(stars: Stars, chosen: StarId, twentieths: Int) -> Ledger {
  Ledger.new(samples.walk_of(stars, chosen, twentieths))
}

// Newton's law as a textbook writes it, using nothing of the program's.
fn direct_sum(stars: [Star], chosen: StarId) -> Vector {
  var x = 0.0, y = 0.0
  for other in stars {
    dx = other.x - stars[chosen].x
    dy = other.y - stars[chosen].y
    if dx != 0.0 or dy != 0.0 {
      strength = stars[chosen].mass * other.mass / (dx * dx + dy * dy).pow(1.5)
      x += strength * dx
      y += strength * dy
    }
  }

  Vector { x, y }
}

test "a group's error, worked out by hand" {
  // Two stars of mass 1 at distances 6 and 8 become a mass of 2 at distance 7.
  ledger = ledger_of(samples.at([(0.0, 0.0), (6.0, 0.0), (8.0, 0.0)]), 0, 20)
  group = ledger.entries[ledger.worst[0]].added
  expect group.used.x.is_near(2.0 / 49.0, 1e-15)
  expect group.exact.x.is_near(1.0 / 36.0 + 1.0 / 64.0, 1e-15)
  expect group.error.x.is_near(-0.00258645, 1e-8)
  expect group.error_share() is some(share) and share.is_near(0.059592, 1e-6)
  expect (ledger.total.pulls(), ledger.total.tests, ledger.total.saved()) == (1, 2, 0.5)
}

test "the totals match the direct sum" (grid: samples.GridStars, pick: u8, at: Threshold) {
  stars = samples.from_grid(grid)
  chosen = Int(pick) % stars.size
  ledger = ledger_of(stars, chosen, at.twentieths)
  total = ledger.total
  direct = direct_sum(stars, chosen)
  expect total.stars == stars.size - 1
  expect total.exact.distance_to(direct) < 1e-6
  expect total.used.minus(total.error).distance_to(direct) < 1e-6
  expect ledger.entries.last()?.so_far == total
}

fn expect_same_sum(tally: Tally, visits: [model.Visit]) {
  due = model.sum(visits)
  gross = visits.sum(visit => visit.gross)
  expect tally.gross.is_near(gross, 1e-9 * gross)
  expect tally.used.distance_to(due.used) <= 1e-9 * gross
  expect tally.exact.distance_to(due.exact) <= 1e-9 * gross
  expect tally.error.distance_to(due.error) <= 1e-9 * gross
  expect (tally.stars, tally.groups, tally.singles, tally.tests)
    == (due.stars, due.groups, due.singles, due.tests)
}

test "each step, and each sum so far, is a plain Barnes-Hut's" (
  shape: Shape,
  seed: Int,
  pick: u8,
  threshold: Threshold,
) {
  stars = scatter.generate(Recipe { shape, count: each(2, 7, 60), seed })
  chosen = Int(pick) % stars.size
  ledger = ledger_of(stars, chosen, threshold.twentieths)
  visits = model.visits(stars, chosen, threshold.twentieths)
  expect ledger.walk.steps.map(step => step.node.members) == visits.map(visit => visit.members)
  for at, entry in ledger.entries {
    expect_same_sum(entry.added, visits[at..=at])
    expect_same_sum(entry.so_far, visits[..=at])
  }

  expect_same_sum(ledger.total, visits)
  expect ledger.worst.map(at => ledger.walk.steps[at].node.members)
    == model.worst(visits).map(visit => visit.members)
}

test "an opened square's shortcut, worked out by hand, is in none of the sums" {
  // Two stars of mass 1 at distances 6 and 8 would be a mass of 2 at distance 7.
  ledger = ledger_of(samples.at([(0.0, 0.0), (6.0, 0.0), (8.0, 0.0)]), 0, each(0, 5))
  shortcut = ledger.untaken_shortcut(2) else panic("the pair's square isn't opened")
  expect shortcut.used.x.is_near(2.0 / 49.0, 1e-15)
  expect shortcut.exact.x.is_near(1.0 / 36.0 + 1.0 / 64.0, 1e-15)
  expect shortcut.error.x.is_near(-0.00258645, 1e-8)
  expect ledger.entries[2].so_far == Tally { tests: 2 }
  expect ledger.total.error == vector.zero and ledger.total.pulls() == 2
}

test "a square has an untaken shortcut just when it's opened and doesn't hold the chosen star" (
  grid: samples.GridStars,
  pick: u8,
  threshold: Threshold,
) {
  chosen = Int(pick) % grid.size
  ledger = ledger_of(samples.from_grid(grid), chosen, threshold.twentieths)
  for at, step in ledger.walk.steps {
    is_opened = step.decision is :open_own(_) | :open_near(_)
    expect (ledger.untaken_shortcut(at) is not none)
      == (is_opened and not step.node.members.has(chosen))
  }
}

test "each group adds just what its square's shortcut would have at a threshold of 0" (
  grid: samples.GridStars,
  pick: u8,
  threshold: Threshold,
) {
  (stars, chosen) = (samples.from_grid(grid), Int(pick) % grid.size)
  (low, high) = (ledger_of(stars, chosen, 0), ledger_of(stars, chosen, threshold.twentieths))
  for at in high.worst {
    opened = low.walk.counterpart_of(high.walk.steps[at])
    expect low.untaken_shortcut(opened) == high.entries[at].added
  }
}

test "the worst list has every group, largest error first" (grid: samples.GridStars) {
  ledger = ledger_of(samples.from_grid(grid), 0, 20)
  expect Set.of(ledger.worst).size == ledger.total.groups
  expect ledger.worst.all(at => ledger.walk.steps[at].decision is :group(_))
  expect ledger.worst.map(at => ledger.entries[at].added.error.length()).reversed().is_sorted()
}

test "at a threshold of 0 nothing is saved and nothing is lost" (grid: samples.GridStars) {
  total = ledger_of(samples.from_grid(grid), 0, 0).total
  expect total.saved() == 0.0 and total.error == vector.zero and total.used == total.exact
}

test "forces are finite for any stars that can be loaded" (stars: Stars, at: Threshold) {
  total = ledger_of(stars, 0, at.twentieths).total
  expect total.used.length().is_finite() and total.exact.length().is_finite()
}

test "an error has no share of pulls that cancel" {
  ring = samples.at([(0.3, 0.0), (0.1, 0.0), (0.5, 0.0)])
  total = ledger_of(ring, 0, 10).total
  expect total.error_share() is none
}

test "an error has no share of pulls that cancel between the members of groups" {
  // The close pair's pulls are 5e13 each, and the net force is 0.5. Each of the pair is in a group
  // with a far, heavy star, so the groups' own pulls are only about 1.
  stars = catalog.parse("0 0 1\n-1e-7 1e-7 1\n1e-7 -1e-7 1\n-10 10 100\n10 -10 200")
  total = ledger_of(stars, 0, 20).total
  expect total.groups == 2
  expect total.error_share() is none
}

test "at any threshold, an error has a share just when the direct sum outweighs its rounding" (
  grid: samples.GridStars,
  at: Threshold,
) {
  // The close pair's pulls cancel, so the net force is that of the rest.
  gap = each(1e-3, 1e-6, 1e-9)
  pair = samples.at([(-gap, gap), (gap, -gap)])
  rest = samples.at([(0.0, 0.0), (-8.0, 8.0), (8.0, -8.0)]) + samples.from_grid(grid)
  pulls = (rest + pair).sum(star => model.size_of(direct_sum([rest[0], star], 0)))
  left_over = model.size_of(direct_sum(rest, 0)) / pulls
  total = ledger_of(rest + pair, 0, at.twentieths).total

  // Right at the limit, rounding may decide either way.
  if left_over < 0.99e-12 { expect total.error_share() is none }
  if left_over > 1.01e-12 { expect total.error_share() is not none }
}

test "an error has a share down to 1e-12 of the pulls" {
  error = Vector { x: 0.0, y: 3e-12 }
  expect Tally { exact: Vector { x: 0.9e-12, y: 0.0 }, gross: 1.0 }.share(error) is none
  expect Tally { exact: Vector { x: 1.5e-12, y: 0.0 }, gross: 1.0 }.share(error) is some(share)
    and share.is_near(2.0, 1e-12)
}
