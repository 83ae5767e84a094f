// The forces along a walk: what the method uses at each step, beside the exact answer.
part ledger_specs, ledger_proofs

import ./gravity { Star }
import ./tree { Node }
import ./vector { Vector }
import ./walk { Step, Walk, counts_all_but_one, stars_counted }

// What one step adds, or the sum of several steps.
pub data Tally {
  used: Vector = vector.zero,
  exact: Vector = vector.zero,
  // The sum of the lengths of the stars' own pulls in `exact`, which says how much of them cancels.
  gross: F64 = 0.0,
  // Summed by itself, since subtracting the totals would lose a small error beside a large force.
  error: Vector = vector.zero,
  stars: Size = 0,
  groups: Size = 0,
  singles: Size = 0,
  tests: Size = 0,
}

// A net force this much smaller than the pulls in it is only what rounding left behind.
const canceled = 1e-12

// Returns how many forces the method works out. The direct sum takes one for each of `stars`.
pub fn Tally.pulls(self) -> Size { @groups + @singles }

pub fn Tally.saved(self) -> F64 { share_saved(@pulls(), @stars) }

// Returns the share of the direct sum's pulls that the method avoids.
pub fn share_saved(pulls: Size, direct_pulls: Size) -> F64 {
  if direct_pulls == 0 { 0.0 } else { F64(direct_pulls - pulls) / F64(direct_pulls) }
}

// Returns the length of `error` as a share of the exact force, or none if there's no such force.
pub fn Tally.share(self, error: Vector) -> F64? {
  force = @exact.length()
  if force <= canceled * @gross { none } else { error.length() / force }
}

// Returns the tally's own error as a share of its own exact force. For a whole walk that's the
// program's main figure, the "error" on the top line.
pub fn Tally.error_share(self) -> F64? { @share(@error) }

pub fn Tally.plus(self, other: Tally) -> Tally {
  Tally {
    used: @used.plus(other.used),
    exact: @exact.plus(other.exact),
    gross: @gross + other.gross,
    error: @error.plus(other.error),
    stars: @stars + other.stars,
    groups: @groups + other.groups,
    singles: @singles + other.singles,
    tests: @tests + other.tests,
  }
}

// Returns what one step adds.
pub fn tally_of(step: Step, star: Star, stars: [Star]) -> Tally {
  claim is_tally_of(result, step, star, stars)

  match step.decision {
    :group(_) => as_one_mass(step.node.value, star, stars)
    :alone(id) => {
      pull = star.pull_from(stars[id].point_mass())
      Tally { used: pull, exact: pull, gross: pull.length(), stars: 1, singles: 1 }
    }
    :open_own(_) | :open_near(_) => Tally { tests: 1 }
    :skip_self => Tally {}
  }
}

// Returns what the square adds if it's a group.
fn as_one_mass(node: Node, star: Star, stars: [Star]) -> Tally {
  used = star.pull_from(node.combined)
  (exact, gross) = star.exact_pull_from(stars, node.members)
  error = used.minus(exact)
  Tally { used, exact, gross, error, stars: node.members.size, groups: 1, tests: 1 }
}

// `so_far` includes this step.
pub data Entry { added: Tally, so_far: Tally }

pub type Ledger {
  pub readonly walk: Walk,
  // There's one for each of the walk's steps.
  pub readonly entries: List<Entry>,
  pub readonly total: Tally,
  // The positions of the steps that are groups, largest error first.
  pub readonly worst: List<Size>,
}
  // Each entry is its own step's, and each sum is of the steps up to there and nothing else.
  claim @entries.size == @walk.steps.size
  claim every at, entry in @entries { is_entry_at(entry, @walk, at) }
  claim is_sum_of(@total, @walk.steps, @walk.tree.stars[@walk.chosen], @walk.tree.stars)

  // The total counts each of the other stars, and no more.
  claim @total.stars == @walk.tree.stars.size - 1

  // The worst groups are all of the groups, once each, and none ranks above one with more error.
  claim every at: Size {
    @worst.count_of(at) == Int(at < @walk.steps.size and @walk.steps[at].decision is :group(_))
  }

  claim every rank in 1..@worst.size {
    not (error_size(@entries, @worst[rank - 1]) < error_size(@entries, @worst[rank]))
  }

pub fn Ledger.new(take walk: Walk) -> Ledger {
  claim identical(result.walk, walk)

  var entries = List<Entry>(), worst = List<Size>(), total = Tally {}
  for at, step in walk.steps {
    invariant entries.size == at and every done, entry in entries { is_entry_at(entry, walk, done) }
    invariant is_sum_of(total, walk.steps[..at], walk.tree.stars[walk.chosen], walk.tree.stars)
    invariant every done: Size {
      worst.count_of(done) == Int(done < at and walk.steps[done].decision is :group(_))
    }

    added = tally_of(step, walk.star(), walk.tree.stars)
    total = total.plus(added)
    entries.push(Entry { added, so_far: total })
    if step.decision is :group(_) { worst.push(at) }
  }

  proof counts_all_but_one(walk)
  worst.sort_by(at => -entries[at].added.error.length())
  Ledger { walk, entries, total, worst }
}

// Returns what the square that step `at` opens would have added as a group. One that holds the
// chosen star has no such shortcut, since the star would pull on itself.
//
// This takes a pull for each member, so it's worked out for one step when asked, and isn't kept.
pub fn Ledger.untaken_shortcut(self, at: Size) -> Tally? {
  require at < @walk.steps.size
  claim (result is not none) == (@walk.steps[at].decision is :open_near(_))
  claim if result is some(shortcut) and @walk.steps[at].decision is :open_near(opening) {
    as_group = Step { ..@walk.steps[at], decision: :group(opening) }
    is_tally_of(shortcut, as_group, @walk.tree.stars[@walk.chosen], @walk.tree.stars)
  }

  // Not even in a shortcut that wasn't taken does the star pull on itself.
  claim if result is not none { not @walk.steps[at].node.members.has(@walk.chosen) }

  step = @walk.steps[at]
  if step.decision is not :open_near(_) { return none }
  as_one_mass(step.node.value, @walk.star(), @walk.tree.stars)
}
