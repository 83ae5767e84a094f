// All that's been worked out for one star: its walk at the threshold, and its totals at every
// other.
import ./gravity { StarId }
import ./ledger { Ledger, Tally }
import ./sweep { is_total_at, totals }
import ./tree { Tree }
import ./walk { Threshold, Walk }

// A Study is copied for each key, so its large parts are Frozen.
pub type Study {
  pub readonly ledger: Frozen<Ledger>,
  // The total for each threshold, indexed by its twentieths.
  pub readonly sweep: List<Tally>,
}
  claim @sweep.size == walk.max_twentieths + 1

  // The sweep is never left over from another star or another tree.
  claim every twentieths, total in @sweep {
    is_total_at(total, @ledger.walk.tree.value, @ledger.walk.chosen, Threshold { twentieths })
  }

pub fn Study.new(take tree: Frozen<Tree>, chosen: StarId, threshold: Threshold) -> Study {
  require chosen < tree.stars.size
  claim result.ledger.walk.chosen == chosen and result.ledger.walk.threshold == threshold
  claim identical(result.ledger.walk.tree, tree)

  sweep = totals(tree, chosen)
  Study { ledger: Frozen.of(Ledger.new(Walk.new(tree, chosen, threshold))), sweep }
}

pub fn Study.set_threshold(edit self, threshold: Threshold) {
  claim @ledger.walk.threshold == threshold and @ledger.walk.chosen == old @ledger.walk.chosen
  claim identical(@ledger.walk.tree, old @ledger.walk.tree)

  @ledger = Frozen.of(Ledger.new(Walk.new(@ledger.walk.tree, @ledger.walk.chosen, threshold)))
}
