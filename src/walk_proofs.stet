// What follows from the claims on a Walk.
part of walk

// Each of the other stars is counted once, so the steps' counts add up to all but one star.
pub proof fn counts_all_but_one(walk: Walk) {
  claim stars_counted(walk.steps) == walk.tree.stars.size - 1

  sources = walk.steps.flat_map(step => sources_of(step))
  others = range_list(0, walk.tree.stars.size).without(walk.chosen)
  sources_are_counted(walk.steps)
  prove every id in sources { 0 <= id < walk.tree.stars.size }
  prove every id: Int {
    others.count_of(id) == Int(0 <= id < walk.tree.stars.size and id != walk.chosen)
  }

  prove every id: Int { sources.count_of(id) == others.count_of(id) }
  prove is_permutation(sources, others)
  permutation_size(sources, others)
}

spec fn sources_of(step: Step) -> [Int] {
  match step.decision {
    :group(_) => step.node.members
    :alone(id) => [id]
    :open_own(_) | :open_near(_) | :skip_self => []
  }
}

proof fn sources_are_counted(steps: [Step]) {
  claim steps.flat_map(step => sources_of(step)).size == stars_counted(steps)
  claim every id: StarId {
    steps.flat_map(step => sources_of(step)).count_of(id) == times_counted(steps, id)
  }

  claim every id in steps.flat_map(step => sources_of(step)) { 0 <= id <= Size.largest() }
}

pub proof fn lower_thresholds_open_too(node: Node, star: Star, chosen: StarId, high: Threshold) {
  require decide(node, star, chosen, high) is not :group(_)
  claim every twentieths in 0..high.twentieths {
    decide(node, star, chosen, Threshold { twentieths }) is not :group(_)
  } by {
    ratio = node.square.side() / star.position().distance_to(node.combined.position)
    if tie.is_clearly_below(ratio, F64(twentieths) / 20.0) {
      passes_higher(ratio, twentieths, high.twentieths)
    }
  }
}

proof fn passes_higher(ratio: F64, low: Int, high: Int) {
  require 0 <= low < high <= max_twentieths, tie.is_clearly_below(ratio, F64(low) / 20.0)
  claim tie.is_clearly_below(ratio, F64(high) / 20.0)
}
