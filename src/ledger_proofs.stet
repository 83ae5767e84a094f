// Sums that go on from earlier sums. Floats can't be regrouped, so each takes one step at a time.
part of ledger

// A Tally whose counts have no limit.
pub spec data Sum {
  used: Vector,
  exact: Vector,
  gross: F64,
  error: Vector,
  stars: Int,
  groups: Int,
  singles: Int,
  tests: Int,
}

pub spec fn Tally.sum(self) -> Sum {
  Sum {
    used: @used,
    exact: @exact,
    gross: @gross,
    error: @error,
    stars: @stars,
    groups: @groups,
    singles: @singles,
    tests: @tests,
  }
}

pub spec fn Sum.plus_steps(self, steps: [Step], star: Star, stars: [Star]) -> Sum {
  step = steps.last() else return self
  @plus_steps(steps[..steps.size - 1], star, stars).plus_step(step, star, stars)
}

pub spec fn Sum.plus_step(self, step: Step, star: Star, stars: [Star]) -> Sum {
  opaque
  Sum {
    used: @used.plus(used_in(step, star, stars)),
    exact: @exact.plus(exact_in(step, star, stars)),
    gross: @gross + gross_in(step, star, stars),
    error: @error.plus(error_in(step, star, stars)),
    stars: @stars + stars_counted([step]),
    groups: @groups + Int(step.decision is :group(_)),
    singles: @singles + Int(step.decision is :alone(_)),
    tests: @tests + Int(step.decision is :group(_) | :open_own(_) | :open_near(_)),
  }
}

pub proof fn steps_add_in_turn(sum: Sum, early: [Step], late: [Step], star: Star, stars: [Star]) {
  claim identical(
    sum.plus_steps(early + late, star, stars),
    sum.plus_steps(early, star, stars).plus_steps(late, star, stars),
  )

  if late.size > 0 {
    steps_add_in_turn(sum, early, late[..late.size - 1], star, stars)
  }
}

spec fn sum_of(steps: [Step], star: Star, stars: [Star]) -> Sum {
  Sum {
    used: Vector {
      x: steps.sum(step => used_in(step, star, stars).x),
      y: steps.sum(step => used_in(step, star, stars).y),
    },
    exact: Vector {
      x: steps.sum(step => exact_in(step, star, stars).x),
      y: steps.sum(step => exact_in(step, star, stars).y),
    },
    gross: steps.sum(step => gross_in(step, star, stars)),
    error: Vector {
      x: steps.sum(step => error_in(step, star, stars).x),
      y: steps.sum(step => error_in(step, star, stars).y),
    },
    stars: stars_counted(steps),
    groups: steps.count(step => step.decision is :group(_)),
    singles: steps.count(step => step.decision is :alone(_)),
    tests: steps.count(step => step.decision is :group(_) | :open_own(_) | :open_near(_)),
  }
}

proof fn steps_add_up(steps: [Step], star: Star, stars: [Star]) {
  claim identical(Tally {}.sum().plus_steps(steps, star, stars), sum_of(steps, star, stars))

  if steps.size > 0 { steps_add_up(steps[..steps.size - 1], star, stars) }
}

pub proof fn is_sum_from_zero(tally: Tally, steps: [Step], star: Star, stars: [Star]) {
  require identical(tally.sum(), Tally {}.sum().plus_steps(steps, star, stars))
  claim is_sum_of(tally, steps, star, stars)

  steps_add_up(steps, star, stars)
}
