// The terms that the claims in sweep.stet use.
part of sweep

// `total` is the sum of the steps of this star's walk at this threshold.
pub spec fn is_total_at(total: Tally, tree: Tree, chosen: StarId, threshold: Threshold) -> Bool {
  star = tree.stars.get(chosen) else return false
  ledger.is_sum_of(total, steps_from(tree.root, star, chosen, threshold), star, tree.stars)
}

// A stretch of the walk, whose steps depend on the threshold.
spec type Stretch =
  | square(Frozen<Node>)
  | own_step(Frozen<Node>)
  | inside(Frozen<Node>)
  | first_members(Frozen<Node>, Size)
  | first_children(Frozen<Node>, Size)

spec fn Stretch.steps(self, star: Star, chosen: StarId, threshold: Threshold) -> [Step] {
  match self {
    :square(node) => steps_from(node, star, chosen, threshold)
    :own_step(node) => own_steps(node, star, chosen, threshold)
    :inside(node) => steps_inside(node, star, chosen, threshold)
    :first_members(node, count) => single_steps(node, node.members.first_items(count), chosen)
    :first_children(node, count) =>
      steps_from_each(node.children.first_items(count), star, chosen, threshold)
  }
}

// The sums are indexed by twentieths, and each has gained the stretch's steps at its own threshold.
spec fn adds(
  before: [Tally],
  after: [Tally],
  stretch: Stretch,
  stars: [Star],
  chosen: StarId,
) -> Bool {
  star = stars.get(chosen) else return false
  before.size == after.size
    and after.size <= walk.max_twentieths + 1
    and every twentieths, tally in after {
      steps = stretch.steps(star, chosen, Threshold { twentieths })
      identical(tally.sum(), before[twentieths].sum().plus_steps(steps, star, stars))
    }
}
