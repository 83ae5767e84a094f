// Why the sweep's totals are those of the walks.
part of sweep

// A sweep's total is the very one that stage 3 shows, and so it counts each of the other stars.
pub proof fn is_ledgers_total(total: Tally, shown: Ledger) {
  require is_total_at(total, shown.walk.tree.value, shown.walk.chosen, shown.walk.threshold)
  claim identical(total, shown.total) and total.stars == shown.walk.tree.stars.size - 1
}

proof fn sums_from_zero_are_totals(zeros: [Tally], sums: [Tally], tree: Tree, chosen: StarId) {
  require every zero in zeros { identical(zero, Tally {}) }
  require adds(zeros, sums, :square(tree.root), tree.stars, chosen)
  claim every twentieths, sum in sums {
    is_total_at(sum, tree, chosen, Threshold { twentieths })
  } by {
    star = tree.stars[chosen]
    steps = steps_from(tree.root, star, chosen, Threshold { twentieths })
    ledger.is_sum_from_zero(sum, steps, star, tree.stars)
  }
}

// The `opened` lowest thresholds go on inside the square. For the rest, its own step is all of it.
proof fn own_step_then_inside(
  before: [Tally],
  tested: [Tally],
  after: [Tally],
  opened: Size,
  node: Frozen<Node>,
  stars: [Star],
  chosen: StarId,
) {
  require adds(before, tested, :own_step(node), stars, chosen)
  require after.size == tested.size, opened <= after.size
  require adds(tested[..opened], after[..opened], :inside(node), stars, chosen)
  require every at in opened..after.size { identical(after[at], tested[at]) }
  require every twentieths in 0..after.size {
    own = own_steps(node, stars[chosen], chosen, Threshold { twentieths })
    (own is [Step { decision: :group(_), .. }]) == (twentieths >= opened)
  }

  claim adds(before, after, :square(node), stars, chosen)

  star = stars[chosen]

  // Adding the own step and then those inside is the same as adding them as one list.
  prove every twentieths in 0..opened {
    steps = steps_from(node, star, chosen, Threshold { twentieths })
    identical(after[twentieths].sum(), before[twentieths].sum().plus_steps(steps, star, stars))
  } by {
    own = own_steps(node, star, chosen, Threshold { twentieths })
    inside = steps_inside(node, star, chosen, Threshold { twentieths })
    ledger.steps_add_in_turn(before[twentieths].sum(), own, inside, star, stars)
  }
}

proof fn one_more_child(
  before: [Tally],
  so_far: [Tally],
  after: [Tally],
  node: Frozen<Node>,
  at: Size,
  stars: [Star],
  chosen: StarId,
) {
  require at < node.children.size
  require adds(before, so_far, :first_children(node, at), stars, chosen)
  require adds(so_far, after, :square(node.children[at]), stars, chosen)
  claim adds(before, after, :first_children(node, at + 1), stars, chosen)

  star = stars[chosen]
  prove every twentieths, tally in after {
    steps = steps_from_each(node.children[..at + 1], star, chosen, Threshold { twentieths })
    identical(tally.sum(), before[twentieths].sum().plus_steps(steps, star, stars))
  } by {
    earlier = steps_from_each(node.children[..at], star, chosen, Threshold { twentieths })
    next = steps_from(node.children[at], star, chosen, Threshold { twentieths })
    ledger.steps_add_in_turn(before[twentieths].sum(), earlier, next, star, stars)
  }
}
