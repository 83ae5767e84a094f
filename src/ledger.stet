// The forces along a walk: what the method uses at each step, beside the exact answer.
import ./gravity { Star }
import ./vector { Vector }
import ./walk { Step, Walk }

// What one step adds, or the sum of several steps.
pub data Tally {
  used: Vector = vector.zero,
  exact: Vector = vector.zero,
  // The sum of the lengths of the pulls in `used`, which says how much of them cancels.
  gross: F64 = 0.0,
  // Summed by itself, since subtracting the totals would lose a small error beside a large force.
  error: Vector = vector.zero,
  stars: Size = 0,
  groups: Size = 0,
  singles: Size = 0,
  tests: Size = 0,
}

// A net force this much smaller than the pulls in it is only what rounding left behind.
const canceled = 1e-12

// Returns how many forces the method works out. The direct sum takes one for each of `stars`.
pub fn Tally.pulls(self) -> Size { @groups + @singles }

// Returns the share of the direct sum's pulls that the method avoids.
pub fn Tally.saved(self) -> F64 {
  if @stars == 0 { 0.0 } else { F64(@stars - @pulls()) / F64(@stars) }
}

// Returns the length of `error` as a share of the exact force, or none if there's no such force.
pub fn Tally.share(self, error: Vector) -> F64? {
  force = @exact.length()
  if force <= canceled * @gross { none } else { error.length() / force }
}

fn Tally.plus(self, other: Tally) -> Tally {
  Tally {
    used: @used.plus(other.used),
    exact: @exact.plus(other.exact),
    gross: @gross + other.gross,
    error: @error.plus(other.error),
    stars: @stars + other.stars,
    groups: @groups + other.groups,
    singles: @singles + other.singles,
    tests: @tests + other.tests,
  }
}

fn tally_of(step: Step, star: Star, stars: [Star]) -> Tally {
  match step.decision {
    :group(_) => {
      members = step.node.members
      used = star.pull_from(step.node.combined)
      exact = star.exact_pull_from(stars, members)
      error = used.minus(exact)
      Tally { used, exact, gross: used.length(), error, stars: members.size, groups: 1, tests: 1 }
    }
    :alone(id) => {
      pull = star.pull_from(stars[id].point_mass())
      Tally { used: pull, exact: pull, gross: pull.length(), stars: 1, singles: 1 }
    }
    :open_own(_) | :open_near(_) => Tally { tests: 1 }
    :skip_self => Tally {}
  }
}

// Returns the sum over the whole walk, without keeping each step's part.
pub fn total_of(walk: Walk) -> Tally {
  var total = Tally {}
  for step in walk.steps {
    total = total.plus(tally_of(step, walk.star(), walk.tree.stars))
  }

  total
}

// `so_far` includes this step.
pub data Entry { added: Tally, so_far: Tally }

pub type Ledger {
  pub readonly walk: Walk,
  // There's one for each of the walk's steps.
  pub readonly entries: List<Entry>,
  pub readonly total: Tally,
  // The positions of the steps that are groups, largest error first.
  pub readonly worst: List<Size>,
}

pub fn Ledger.new(take walk: Walk) -> Ledger {
  claim identical(result.walk, walk)

  var entries = List<Entry>(), worst = List<Size>(), total = Tally {}
  for at, step in walk.steps {
    added = tally_of(step, walk.star(), walk.tree.stars)
    total = total.plus(added)
    entries.push(Entry { added, so_far: total })
    if step.decision is :group(_) { worst.push(at) }
  }

  worst.sort_by(at => -entries[at].added.error.length())
  Ledger { walk, entries, total, worst }
}
