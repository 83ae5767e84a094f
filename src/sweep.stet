// One star's totals at every threshold, from a single pass down the tree. A square is a group at
// many thresholds, and its exact force is only worked out once for all of them.
import ./gravity { Star, StarId }
import ./ledger { Tally, tally_of }
import ./tree { Node, Tree }
import ./walk { Step, Threshold, Walk, decide }

// The plain way to one total, which the claims compare with.
pub fn total_at(tree: Frozen<Tree>, chosen: StarId, threshold: Threshold) -> Tally {
  claim is_total_of(result, Walk.new(tree, chosen, threshold))
  claim result.stars == tree.stars.size - 1

  ledger.total_of(Walk.new(tree, chosen, threshold))
}

spec fn is_total_of(total: Tally, walk: Walk) -> Bool {
  ledger.is_sum_of(total, walk.steps, walk.tree.stars[walk.chosen], walk.tree.stars)
}

// Returns the total for each threshold, indexed by its twentieths. Each takes its walk's steps in
// the walk's order, so it rounds just as the walk's own total does.
pub fn totals(tree: Frozen<Tree>, chosen: StarId) -> List<Tally> {
  require chosen < tree.stars.size
  claim result.size == walk.max_twentieths + 1
  claim every twentieths, total in result {
    identical(total, total_at(tree, chosen, Threshold { twentieths }))
  }

  var sums = List.filled(walk.max_twentieths + 1, Tally {})
  add_square(tree.root, tree.stars, chosen, edit sums)
  sums
}

// `sums` are those of the thresholds whose walks reach this square, which are always the lowest.
fn add_square(node: Frozen<Node>, stars: [Star], chosen: StarId, edit sums: [Tally]) {
  star = stars[chosen]
  var opened = sums.size
  if node.members.size > 1 {
    opened = thresholds_that_open(node.value, star, chosen, sums.size)
    add_to_each(edit sums[..opened], Tally { tests: 1 })
    if opened < sums.size {
      decision = decide(node.value, star, chosen, Threshold { twentieths: opened })
      add_to_each(edit sums[opened..], tally_of(Step { node, decision }, star, stars))
    }
  }

  if node.children.is_empty() {
    for id in node.members {
      step = Step { node, decision: if id == chosen { :skip_self } else { :alone(id) } }
      add_to_each(edit sums[..opened], tally_of(step, star, stars))
    }
  } else {
    for child in node.children { add_square(child, stars, chosen, edit sums[..opened]) }
  }
}

// Returns how many of the `reaching` lowest thresholds open the square. The rest make it a group.
fn thresholds_that_open(node: Node, star: Star, chosen: StarId, reaching: Size) -> Size {
  for twentieths in reverse 0..reaching {
    if decide(node, star, chosen, Threshold { twentieths }) is not :group(_) {
      return twentieths + 1
    }
  }

  0
}

fn add_to_each(edit sums: [Tally], added: Tally) {
  for edit sum in sums { sum = sum.plus(added) }
}
