// The terms that the claims in ledger.stet use.
part of ledger

// A Tally whose counts have no limit.
pub spec data Sum {
  used: Vector,
  exact: Vector,
  gross: F64,
  error: Vector,
  stars: Int,
  groups: Int,
  singles: Int,
  tests: Int,
}

pub spec fn Tally.sum(self) -> Sum {
  Sum {
    used: @used,
    exact: @exact,
    gross: @gross,
    error: @error,
    stars: @stars,
    groups: @groups,
    singles: @singles,
    tests: @tests,
  }
}

spec fn added_by(step: Step, star: Star, stars: [Star]) -> Sum {
  Sum {
    used: used_in(step, star, stars),
    exact: exact_in(step, star, stars),
    gross: gross_in(step, star, stars),
    error: error_in(step, star, stars),
    stars: stars_counted([step]),
    groups: Int(step.decision is :group(_)),
    singles: Int(step.decision is :alone(_)),
    tests: Int(step.decision is :group(_) | :open_own(_) | :open_near(_)),
  }
}

// Only a group or a star alone pulls. An opened square doesn't, and nor does the chosen star.
spec fn used_in(step: Step, star: Star, stars: [Star]) -> Vector {
  match step.decision {
    :group(_) => star.pull_from(step.node.combined)
    :alone(id) => gravity.pull_of(star, stars, id)
    :open_own(_) | :open_near(_) | :skip_self => vector.zero
  }
}

spec fn exact_in(step: Step, star: Star, stars: [Star]) -> Vector {
  if step.decision is not :group(_) { return used_in(step, star, stars) }
  gravity.sum_of_pulls(star, stars, step.node.members)
}

spec fn gross_in(step: Step, star: Star, stars: [Star]) -> F64 {
  match step.decision {
    :group(_) => gravity.sum_of_lengths(star, stars, step.node.members)
    :alone(id) => gravity.pull_of(star, stars, id).length()
    :open_own(_) | :open_near(_) | :skip_self => 0.0
  }
}

spec fn error_in(step: Step, star: Star, stars: [Star]) -> Vector {
  if step.decision is not :group(_) { return vector.zero }
  (used, exact) = (used_in(step, star, stars), exact_in(step, star, stars))
  Vector { x: used.x - exact.x, y: used.y - exact.y }
}

spec fn sum_of(steps: [Step], star: Star, stars: [Star]) -> Sum {
  Sum {
    used: Vector {
      x: steps.sum(step => added_by(step, star, stars).used.x),
      y: steps.sum(step => added_by(step, star, stars).used.y),
    },
    exact: Vector {
      x: steps.sum(step => added_by(step, star, stars).exact.x),
      y: steps.sum(step => added_by(step, star, stars).exact.y),
    },
    gross: steps.sum(step => added_by(step, star, stars).gross),
    error: Vector {
      x: steps.sum(step => added_by(step, star, stars).error.x),
      y: steps.sum(step => added_by(step, star, stars).error.y),
    },
    stars: stars_counted(steps),
    groups: steps.sum(step => added_by(step, star, stars).groups),
    singles: steps.sum(step => added_by(step, star, stars).singles),
    tests: steps.sum(step => added_by(step, star, stars).tests),
  }
}

spec fn is_tally_of(tally: Tally, step: Step, star: Star, stars: [Star]) -> Bool {
  identical(tally.sum(), added_by(step, star, stars))
}

pub spec fn is_sum_of(tally: Tally, steps: [Step], star: Star, stars: [Star]) -> Bool {
  identical(tally.sum(), sum_of(steps, star, stars))
}

spec fn is_entry_at(entry: Entry, walk: Walk, at: Int) -> Bool {
  stars = walk.tree.stars
  0 <= at < walk.steps.size
    and is_tally_of(entry.added, walk.steps[at], stars[walk.chosen], stars)
    and is_sum_of(entry.so_far, walk.steps[..at + 1], stars[walk.chosen], stars)
}

spec fn error_size(entries: [Entry], at: Size) -> F64 {
  entry = entries.get(at) else return 0.0
  entry.added.error.x.hypot(entry.added.error.y)
}
