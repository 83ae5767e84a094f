// The terms that the claims in walk.stet use.
part of walk

// A square's own step comes first, and then the steps inside it, unless it's a group.
pub spec fn steps_from(
  node: Frozen<Node>,
  star: Star,
  chosen: StarId,
  threshold: Threshold,
) -> [Step] {
  own = own_steps(node, star, chosen, threshold)
  if own is [Step { decision: :group(_), .. }] { return own }
  own + steps_inside(node, star, chosen, threshold)
}

pub spec fn own_steps(
  node: Frozen<Node>,
  star: Star,
  chosen: StarId,
  threshold: Threshold,
) -> [Step] {
  if node.members.size <= 1 { return [] }
  [Step { node, decision: decide(node.value, star, chosen, threshold) }]
}

pub spec fn steps_inside(
  node: Frozen<Node>,
  star: Star,
  chosen: StarId,
  threshold: Threshold,
) -> [Step] {
  if node.children.size == 0 { return single_steps(node, node.members, chosen) }
  steps_from_each(node.children, star, chosen, threshold)
}

pub spec fn single_steps(node: Frozen<Node>, ids: [StarId], chosen: StarId) -> [Step] {
  ids.map(id => Step { node, decision: if id == chosen { :skip_self } else { :alone(id) } })
}

pub spec fn steps_from_each(
  nodes: [Frozen<Node>],
  star: Star,
  chosen: StarId,
  threshold: Threshold,
) -> [Step] {
  nodes.flat_map(node => steps_from(node, star, chosen, threshold))
}

spec fn times_counted(steps: [Step], id: StarId) -> Int {
  steps.sum(step => match step.decision {
    :group(_) => step.node.members.count_of(id)
    :alone(source) => Int(source == id)
    :open_own(_) | :open_near(_) | :skip_self => 0
  })
}

pub spec fn stars_counted(steps: [Step]) -> Int {
  steps.sum(step => match step.decision {
    :group(_) => step.node.members.size
    :alone(_) => 1
    :open_own(_) | :open_near(_) | :skip_self => 0
  })
}

// `own_steps` takes each decision from `decide`. This checks them, so it uses none of that code.
spec fn is_justified(step: Step, star: Star, chosen: StarId, threshold: Threshold) -> Bool {
  (square, center) = (step.node.square, step.node.combined.position)
  side = max(square.right - square.left, square.top - square.bottom)
  distance = (center.x - star.x).hypot(center.y - star.y)
  due = OpeningTest { side, distance, threshold }
  (ratio, theta) = (side / distance, F64(threshold.twentieths) / 20.0)
  is_tie = theta - ratio < 1e-9 * theta
  is_far = ratio < theta and not is_tie
  is_own = step.node.members.has(chosen)
  match step.decision {
    :group(shown) => identical(shown, due) and is_far and not is_own
    :open_near(shown) => identical(shown, due) and not is_far and not is_own
    :open_own(shown) => identical(shown, due) and is_own
    :alone(_) | :skip_self => true
  }
}
