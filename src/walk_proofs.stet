// Why the claims on a Walk hold, and what follows from them.
part of walk

// The steps from a square count each of its members, except the chosen star.
proof fn counts_each_member(node: Frozen<Node>, star: Star, chosen: StarId, threshold: Threshold) {
  claim every id: StarId {
    times_counted(steps_from(node, star, chosen, threshold), id)
      == if id == chosen { 0 } else { node.members.count_of(id) }
  }

  singles_count_each(node, node.members, chosen)
  counts_members_of_each(node.children, star, chosen, threshold)
}

proof fn singles_count_each(node: Frozen<Node>, ids: [StarId], chosen: StarId) {
  claim every id: StarId {
    times_counted(single_steps(node, ids, chosen), id)
      == if id == chosen { 0 } else { ids.count_of(id) }
  }

  if ids.size > 0 { singles_count_each(node, ids[..ids.size - 1], chosen) }
}

proof fn counts_members_of_each(
  nodes: [Frozen<Node>],
  star: Star,
  chosen: StarId,
  threshold: Threshold,
) {
  claim every id: StarId {
    times_counted(steps_from_each(nodes, star, chosen, threshold), id)
      == if id == chosen { 0 } else { nodes.sum(node => node.members.count_of(id)) }
  }

  if nodes.size > 0 {
    counts_members_of_each(nodes[..nodes.size - 1], star, chosen, threshold)
    counts_each_member(nodes[nodes.size - 1], star, chosen, threshold)
  }
}

proof fn steps_are_sound(
  node: Frozen<Node>,
  stars: [Star],
  star: Star,
  chosen: StarId,
  threshold: Threshold,
) {
  require is_true_to(node.value, stars)
  claim every step in steps_from(node, star, chosen, threshold) {
    is_justified(step, star, chosen, threshold) and is_true_to(step.node.value, stars)
  }

  prove every child in node.children {
    every step in steps_from(child, star, chosen, threshold) {
      is_justified(step, star, chosen, threshold) and is_true_to(step.node.value, stars)
    }
  } by {
    steps_are_sound(child, stars, star, chosen, threshold)
  }
}

// Each of the other stars is counted once, so the steps' counts add up to all but one star.
pub proof fn counts_all_but_one(walk: Walk) {
  claim stars_counted(walk.steps) == walk.tree.stars.size - 1

  sources = walk.steps.flat_map(step => sources_of(step))
  others = range_list(0, walk.tree.stars.size).without(walk.chosen)
  sources_are_counted(walk.steps)
  prove every id in sources { 0 <= id < walk.tree.stars.size }
  prove every id: Int {
    others.count_of(id) == Int(0 <= id < walk.tree.stars.size and id != walk.chosen)
  }

  prove every id: Int { sources.count_of(id) == others.count_of(id) }
  prove is_permutation(sources, others)
  permutation_size(sources, others)
}

spec fn sources_of(step: Step) -> [Int] {
  match step.decision {
    :group(_) => step.node.members
    :alone(id) => [id]
    :open_own(_) | :open_near(_) | :skip_self => []
  }
}

proof fn sources_are_counted(steps: [Step]) {
  claim steps.flat_map(step => sources_of(step)).size == stars_counted(steps)
  claim every id: StarId {
    steps.flat_map(step => sources_of(step)).count_of(id) == times_counted(steps, id)
  }

  claim every id in steps.flat_map(step => sources_of(step)) { 0 <= id <= Size.largest() }
}

pub proof fn lower_thresholds_open_too(node: Node, star: Star, chosen: StarId, high: Threshold) {
  require decide(node, star, chosen, high) is not :group(_)
  claim every twentieths in 0..high.twentieths {
    decide(node, star, chosen, Threshold { twentieths }) is not :group(_)
  } by {
    ratio = node.square.side() / star.position().distance_to(node.combined.position)
    if tie.is_clearly_below(ratio, F64(twentieths) / 20.0) {
      passes_higher(ratio, twentieths, high.twentieths)
    }
  }
}

proof fn passes_higher(ratio: F64, low: Int, high: Int) {
  require 0 <= low < high <= max_twentieths, tie.is_clearly_below(ratio, F64(low) / 20.0)
  claim tie.is_clearly_below(ratio, F64(high) / 20.0)
}
