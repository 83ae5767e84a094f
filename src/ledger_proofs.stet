// What follows from the claims on a Ledger, and the facts about sums that the sweep needs.
part of ledger

// If one threshold opens a square and another makes it a group, the group adds just what was shown.
pub proof fn group_is_untaken_shortcut(low: Ledger, opened: Size, high: Ledger, grouped: Size) {
  require identical(low.walk.tree, high.walk.tree), low.walk.chosen == high.walk.chosen
  require opened < low.walk.steps.size, grouped < high.walk.steps.size
  require identical(low.walk.steps[opened].node, high.walk.steps[grouped].node)
  require low.walk.steps[opened].decision is :open_own(_) | :open_near(_)
  require high.walk.steps[grouped].decision is :group(_)
  claim if low.untaken_shortcut(opened) returns shortcut {
    shortcut is some(shown) and identical(shown, high.entries[grouped].added)
  }
}

// `sum_of` starts from zero, but the sweep goes on from an earlier sum. Floats can't be regrouped,
// so that needs this second shape, which takes one step at a time. From zero the two agree.
pub spec fn Sum.plus_steps(self, steps: [Step], star: Star, stars: [Star]) -> Sum {
  step = steps.last() else return self
  @plus_steps(steps[..steps.size - 1], star, stars).plus_step(step, star, stars)
}

pub spec fn Sum.plus_step(self, step: Step, star: Star, stars: [Star]) -> Sum {
  opaque
  added = added_by(step, star, stars)
  Sum {
    used: @used.plus(added.used),
    exact: @exact.plus(added.exact),
    gross: @gross + added.gross,
    error: @error.plus(added.error),
    stars: @stars + added.stars,
    groups: @groups + added.groups,
    singles: @singles + added.singles,
    tests: @tests + added.tests,
  }
}

pub proof fn steps_add_in_turn(sum: Sum, early: [Step], late: [Step], star: Star, stars: [Star]) {
  claim identical(
    sum.plus_steps(early + late, star, stars),
    sum.plus_steps(early, star, stars).plus_steps(late, star, stars),
  )

  if late.size > 0 {
    steps_add_in_turn(sum, early, late[..late.size - 1], star, stars)
  }
}

proof fn steps_add_up(steps: [Step], star: Star, stars: [Star]) {
  claim identical(Tally {}.sum().plus_steps(steps, star, stars), sum_of(steps, star, stars))

  if steps.size > 0 { steps_add_up(steps[..steps.size - 1], star, stars) }
}

pub proof fn is_sum_from_zero(tally: Tally, steps: [Step], star: Star, stars: [Star]) {
  require identical(tally.sum(), Tally {}.sum().plus_steps(steps, star, stars))
  claim is_sum_of(tally, steps, star, stars)

  steps_add_up(steps, star, stars)
}
