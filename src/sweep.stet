// One star's totals at every threshold, from a single pass down the tree. A square is a group at
// many thresholds, and its exact force is only worked out once for all of them.
part sweep_specs, sweep_proofs

import ./gravity { Star, StarId }
import ./ledger { Ledger, Tally, tally_of }
import ./tree { Node, Tree }
import ./walk {
  Step, Threshold, decide, own_steps, single_steps, steps_from, steps_from_each, steps_inside,
}

// Returns the total for each threshold, indexed by its twentieths. Each takes its walk's steps in
// the walk's order, so it rounds just as the walk's own total does.
pub fn totals(tree: Frozen<Tree>, chosen: StarId) -> List<Tally> {
  require chosen < tree.stars.size
  claim result.size == walk.max_twentieths + 1
  claim every twentieths, total in result {
    is_total_at(total, tree.value, chosen, Threshold { twentieths })
  }

  var sums = List.filled(walk.max_twentieths + 1, Tally {})
  spec zeros = sums
  add_square(tree.root, tree.stars, chosen, edit sums)
  proof sums_from_zero_are_totals(zeros, sums, tree.value, chosen)
  sums
}

// `sums` are those of the thresholds whose walks reach this square, which are always the lowest.
fn add_square(node: Frozen<Node>, stars: [Star], chosen: StarId, edit sums: [Tally]) {
  require chosen < stars.size, sums.size <= walk.max_twentieths + 1
  claim adds(old sums, sums, :square(node), stars, chosen)

  star = stars[chosen]
  var opened = sums.size
  if node.members.size > 1 {
    opened = thresholds_that_open(node.value, star, chosen, sums.size)
    add_to_each(edit sums[..opened], Tally { tests: 1 })
    if opened < sums.size {
      decision = decide(node.value, star, chosen, Threshold { twentieths: opened })
      add_to_each(edit sums[opened..], tally_of(Step { node, decision }, star, stars))
    }
  }

  spec tested = sums
  add_inside(node, stars, chosen, edit sums[..opened])
  proof own_step_then_inside(old sums, tested, sums, opened, node, stars, chosen)
}

fn add_inside(node: Frozen<Node>, stars: [Star], chosen: StarId, edit sums: [Tally]) {
  require chosen < stars.size, sums.size <= walk.max_twentieths + 1
  claim adds(old sums, sums, :inside(node), stars, chosen)

  star = stars[chosen]
  if node.children.is_empty() {
    for at, id in node.members {
      invariant adds(old sums, sums, :first_members(node, at), stars, chosen)

      step = Step { node, decision: if id == chosen { :skip_self } else { :alone(id) } }
      add_to_each(edit sums, tally_of(step, star, stars))
    }
  } else {
    for at, child in node.children {
      invariant adds(old sums, sums, :first_children(node, at), stars, chosen)

      spec so_far = sums
      add_square(child, stars, chosen, edit sums)
      proof one_more_child(old sums, so_far, sums, node, at, stars, chosen)
    }
  }
}

// Returns how many of the `reaching` lowest thresholds open the square. The rest make it a group.
fn thresholds_that_open(node: Node, star: Star, chosen: StarId, reaching: Size) -> Size {
  require reaching <= walk.max_twentieths + 1
  claim result <= reaching
  claim every twentieths in 0..reaching {
    (decide(node, star, chosen, Threshold { twentieths }) is :group(_)) == (twentieths >= result)
  }

  for twentieths in reverse 0..reaching {
    if decide(node, star, chosen, Threshold { twentieths }) is not :group(_) {
      proof walk.lower_thresholds_open_too(node, star, chosen, Threshold { twentieths })
      return twentieths + 1
    }
  }

  0
}

fn add_to_each(edit sums: [Tally], added: Tally) {
  claim every at, sum in sums { identical(sum, (old sums)[at].plus(added)) }

  for edit sum in sums { sum = sum.plus(added) }
}
