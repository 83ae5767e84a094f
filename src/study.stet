// All that's been worked out for one star: its walk at the threshold, and its totals at every
// other.
import ./gravity { StarId }
import ./ledger { Ledger, Tally }
import ./tree { Tree }
import ./walk { Threshold, Walk }

// A Study is copied for each key, so its large parts are Frozen.
pub type Study {
  pub readonly ledger: Frozen<Ledger>,
  // The total for each threshold, indexed by its twentieths.
  pub readonly sweep: List<Tally>,
}
  claim @sweep.size == walk.max_twentieths + 1

  // The sweep is never left over from another star or another tree.
  claim every twentieths, total in @sweep {
    identical(total, total_at(@ledger.walk.tree, @ledger.walk.chosen, Threshold { twentieths }))
  }

fn total_at(tree: Frozen<Tree>, chosen: StarId, threshold: Threshold) -> Tally {
  claim is_total_of(result, Walk.new(tree, chosen, threshold))
  claim result.stars == tree.stars.size - 1

  ledger.total_of(Walk.new(tree, chosen, threshold))
}

spec fn is_total_of(total: Tally, walk: Walk) -> Bool {
  ledger.is_sum_of(total, walk.steps, walk.tree.stars[walk.chosen], walk.tree.stars)
}

pub fn Study.new(take tree: Frozen<Tree>, chosen: StarId, threshold: Threshold) -> Study {
  require chosen < tree.stars.size
  claim result.ledger.walk.chosen == chosen and result.ledger.walk.threshold == threshold
  claim identical(result.ledger.walk.tree, tree)

  var sweep = List<Tally>()
  for twentieths in 0..walk.max_twentieths + 1 {
    sweep.push(total_at(tree, chosen, Threshold { twentieths }))
  }

  Study { ledger: Frozen.of(Ledger.new(Walk.new(tree, chosen, threshold))), sweep }
}

pub fn Study.set_threshold(edit self, threshold: Threshold) {
  claim @ledger.walk.threshold == threshold and @ledger.walk.chosen == old @ledger.walk.chosen
  claim identical(@ledger.walk.tree, old @ledger.walk.tree)

  @ledger = Frozen.of(Ledger.new(Walk.new(@ledger.walk.tree, @ledger.walk.chosen, threshold)))
}
