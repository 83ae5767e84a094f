// One star's totals at every threshold, from a single pass down the tree. A square is a group at
// many thresholds, and its exact force is only worked out once for all of them.
import ./gravity { Star, StarId }
import ./ledger { Ledger, Tally, tally_of }
import ./tree { Node, Tree }
import ./walk {
  Step, Threshold, decide, own_steps, single_steps, steps_from, steps_from_each, steps_inside,
}

// `total` is the sum of the steps of this star's walk at this threshold.
pub spec fn is_total_at(total: Tally, tree: Tree, chosen: StarId, threshold: Threshold) -> Bool {
  star = tree.stars.get(chosen) else return false
  ledger.is_sum_of(total, steps_from(tree.root, star, chosen, threshold), star, tree.stars)
}

// Such a total is the very one that stage 3 shows, and so it counts each of the other stars.
pub proof fn is_ledgers_total(total: Tally, shown: Ledger) {
  require is_total_at(total, shown.walk.tree.value, shown.walk.chosen, shown.walk.threshold)
  claim identical(total, shown.total) and total.stars == shown.walk.tree.stars.size - 1
}

// Returns the total for each threshold, indexed by its twentieths. Each takes its walk's steps in
// the walk's order, so it rounds just as the walk's own total does.
pub fn totals(tree: Frozen<Tree>, chosen: StarId) -> List<Tally> {
  require chosen < tree.stars.size
  claim result.size == walk.max_twentieths + 1
  claim every twentieths, total in result {
    is_total_at(total, tree.value, chosen, Threshold { twentieths })
  }

  var sums = List.filled(walk.max_twentieths + 1, Tally {})
  add_square(tree.root, tree.stars, chosen, edit sums)
  prove every twentieths, sum in sums {
    ledger.is_sum_of(
      sum,
      steps_from(tree.root, tree.stars[chosen], chosen, Threshold { twentieths }),
      tree.stars[chosen],
      tree.stars,
    )
  } by {
    star = tree.stars[chosen]
    ledger.is_sum_from_zero(
      sum,
      steps_from(tree.root, star, chosen, Threshold { twentieths }),
      star,
      tree.stars,
    )
  }

  sums
}

// `sums` are those of the thresholds whose walks reach this square, which are always the lowest.
fn add_square(node: Frozen<Node>, stars: [Star], chosen: StarId, edit sums: [Tally]) {
  require chosen < stars.size, sums.size <= walk.max_twentieths + 1
  claim every twentieths, sum in sums {
    adds(
      (old sums)[twentieths],
      sum,
      steps_from(node, stars[chosen], chosen, Threshold { twentieths }),
      stars[chosen],
      stars,
    )
  }

  star = stars[chosen]
  var opened = sums.size
  if node.members.size > 1 {
    opened = thresholds_that_open(node.value, star, chosen, sums.size)
    add_to_each(edit sums[..opened], Tally { tests: 1 })
    if opened < sums.size {
      decision = decide(node.value, star, chosen, Threshold { twentieths: opened })
      add_to_each(edit sums[opened..], tally_of(Step { node, decision }, star, stars))
    }
  }

  prove every twentieths, sum in sums {
    adds(
      (old sums)[twentieths],
      sum,
      own_steps(node, star, chosen, Threshold { twentieths }),
      star,
      stars,
    )
  }

  add_inside(node, stars, chosen, edit sums[..opened])
  prove every twentieths in 0..opened {
    adds(
      (old sums)[twentieths],
      sums[twentieths],
      steps_from(node, star, chosen, Threshold { twentieths }),
      star,
      stars,
    )
  } by {
    threshold = Threshold { twentieths }
    ledger.steps_add_in_turn(
      (old sums)[twentieths].sum(),
      own_steps(node, star, chosen, threshold),
      steps_inside(node, star, chosen, threshold),
      star,
      stars,
    )
  }
}

fn add_inside(node: Frozen<Node>, stars: [Star], chosen: StarId, edit sums: [Tally]) {
  require chosen < stars.size, sums.size <= walk.max_twentieths + 1
  claim every twentieths, sum in sums {
    adds(
      (old sums)[twentieths],
      sum,
      steps_inside(node, stars[chosen], chosen, Threshold { twentieths }),
      stars[chosen],
      stars,
    )
  }

  star = stars[chosen]
  if node.children.is_empty() {
    for at, id in node.members {
      invariant every twentieths, sum in sums {
        adds(
          (old sums)[twentieths],
          sum,
          single_steps(node, node.members[..at], chosen),
          star,
          stars,
        )
      }

      step = Step { node, decision: if id == chosen { :skip_self } else { :alone(id) } }
      add_to_each(edit sums, tally_of(step, star, stars))
    }
  } else {
    for at, child in node.children {
      invariant every twentieths, sum in sums {
        adds(
          (old sums)[twentieths],
          sum,
          steps_from_each(node.children[..at], star, chosen, Threshold { twentieths }),
          star,
          stars,
        )
      }

      add_square(child, stars, chosen, edit sums)
      prove every twentieths, sum in sums {
        adds(
          (old sums)[twentieths],
          sum,
          steps_from_each(node.children[..at + 1], star, chosen, Threshold { twentieths }),
          star,
          stars,
        )
      } by {
        threshold = Threshold { twentieths }
        ledger.steps_add_in_turn(
          (old sums)[twentieths].sum(),
          steps_from_each(node.children[..at], star, chosen, threshold),
          steps_from(child, star, chosen, threshold),
          star,
          stars,
        )
      }
    }
  }
}

spec fn adds(before: Tally, after: Tally, steps: [Step], star: Star, stars: [Star]) -> Bool {
  identical(after.sum(), before.sum().plus_steps(steps, star, stars))
}

// Returns how many of the `reaching` lowest thresholds open the square. The rest make it a group.
fn thresholds_that_open(node: Node, star: Star, chosen: StarId, reaching: Size) -> Size {
  require reaching <= walk.max_twentieths + 1
  claim result <= reaching
  claim every twentieths in 0..reaching {
    (decide(node, star, chosen, Threshold { twentieths }) is :group(_)) == (twentieths >= result)
  }

  for twentieths in reverse 0..reaching {
    if decide(node, star, chosen, Threshold { twentieths }) is not :group(_) {
      proof walk.lower_thresholds_open_too(node, star, chosen, Threshold { twentieths })
      return twentieths + 1
    }
  }

  0
}

fn add_to_each(edit sums: [Tally], added: Tally) {
  claim every at, sum in sums { identical(sum, (old sums)[at].plus(added)) }

  for edit sum in sums { sum = sum.plus(added) }
}
