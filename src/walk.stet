// The walk down the tree for one star: each decision to open a square or treat it as one mass.
part walk_specs, walk_proofs

import ./gravity { Star, StarId }
import ./tie
import ./tree { Node, Tree, is_true_to }

// The opening threshold θ, from 0 to 2, counted in steps of 0.05.
pub data Threshold { twentieths: Int } where 0 <= twentieths <= max_twentieths

pub const max_twentieths = 40

pub fn Threshold.value(self) -> F64 { F64(@twentieths) / 20.0 }

pub Threshold is Shown {
  fn text(self) -> Text { @value().to_fixed(2) }
}

// The test of size against distance. A step keeps the one that decided it, for the screen to show.
pub data OpeningTest { side: F64, distance: F64, threshold: Threshold }

// This is infinite for a star that sits on the center of mass, and so never passes.
pub fn OpeningTest.ratio(self) -> F64 { @side / @distance }

pub fn OpeningTest.passes(self) -> Bool { tie.is_clearly_below(@ratio(), @threshold.value()) }

pub type Decision =
  | open_own(OpeningTest)   // The square holds the chosen star, so the test can't save it.
  | open_near(OpeningTest)  // The square failed the test.
  | group(OpeningTest)
  | alone(StarId)
  | skip_self

// The heart of Barnes-Hut: whether a square of several stars is opened, or treated as one mass.
pub fn decide(node: Node, star: Star, chosen: StarId, threshold: Threshold) -> Decision {
  distance = star.position().distance_to(node.combined.position)
  opening = OpeningTest { side: node.square.side(), distance, threshold }
  if node.members.has(chosen) { return :open_own(opening) }
  if opening.passes() { :group(opening) } else { :open_near(opening) }
}

// Returns none for a single star, which isn't tested.
pub fn Decision.opening(self) -> OpeningTest? {
  match self {
    :open_own(opening) | :open_near(opening) | :group(opening) => opening
    :alone(_) | :skip_self => none
  }
}

pub data Step { node: Frozen<Node>, decision: Decision }

pub type Walk {
  pub readonly tree: Frozen<Tree>,
  pub readonly chosen: StarId,
  pub readonly threshold: Threshold,
  pub readonly steps: List<Step>,
}
  claim @chosen < @tree.stars.size

  // Every other star contributes exactly once, and the chosen star never does.
  claim every id: StarId {
    times_counted(@steps, id) == Int(id < @tree.stars.size and id != @chosen)
  }

  // Each decision follows from the test for this star and this threshold.
  claim every step in @steps {
    is_justified(step, @tree.stars[@chosen], @chosen, @threshold)
  }

  // The square, the mass and the center that a step uses are those of its stars.
  claim every step in @steps { is_true_to(step.node.value, @tree.stars) }

  // The steps are just these, in this order, which fixes how their sums round.
  claim identical(@steps, steps_from(@tree.root, @tree.stars[@chosen], @chosen, @threshold))

pub fn Walk.new(take tree: Frozen<Tree>, chosen: StarId, threshold: Threshold) -> Walk {
  require chosen < tree.stars.size
  claim identical(result.tree, tree) and result.chosen == chosen and result.threshold == threshold

  var steps = List<Step>()
  visit(tree.root, tree.stars[chosen], chosen, threshold, edit steps)
  proof counts_each_member(tree.root, tree.stars[chosen], chosen, threshold)
  proof steps_are_sound(tree.root, tree.stars, tree.stars[chosen], chosen, threshold)
  Walk { tree, chosen, threshold, steps }
}

// Adds the square's own step and, unless that makes it a group, the steps inside it.
fn visit(
  node: Frozen<Node>,
  star: Star,
  chosen: StarId,
  threshold: Threshold,
  edit steps: List<Step>,
) {
  claim identical(steps, old steps + steps_from(node, star, chosen, threshold))

  // A lone star is already one mass, so there's nothing to decide.
  if node.members.size > 1 {
    decision = decide(node.value, star, chosen, threshold)
    steps.push(Step { node, decision })
    if decision is :group(_) { return }
  }

  spec before = steps
  if node.children.is_empty() {
    for id in node.members {
      steps.push(Step { node, decision: if id == chosen { :skip_self } else { :alone(id) } })
    }
  } else {
    for at, child in node.children {
      invariant identical(
        steps,
        before + steps_from_each(node.children[..at], star, chosen, threshold),
      )

      visit(child, star, chosen, threshold, edit steps)
    }
  }
}

pub fn Walk.star(self) -> Star { @tree.stars[@chosen] }

// Returns the depth of the smallest square that holds the chosen star.
pub fn Walk.own_depth(self) -> Size {
  own = @steps.first_where(step => step.decision is :skip_self)
    else panic("every walk meets its star")
  own.node.depth
}

// `other` is from this star's walk at another threshold. Returns the position of the step that's
// about the same square or star here, or else of the group that has taken it in.
pub fn Walk.counterpart_of(self, other: Step) -> Size {
  found = match other.decision {
    :alone(id) => @steps.find_where(step => match step.decision {
      :group(_) => step.node.members.has(id)
      else => step.decision == other.decision
    })
    :skip_self => @steps.find_where(step => step.decision is :skip_self)
    :open_own(_) | :open_near(_) | :group(_) => @steps.find_last_where(step => {
      step.decision.opening() is not none
        and step.node.depth <= other.node.depth
        and step.node.members.has(other.node.members[0])
    })
  }

  found else panic("every walk starts at the root, and counts each star")
}
