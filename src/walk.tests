import ./gravity { Stars }
import ./samples

fn walk_of(stars: Stars, chosen: StarId, twentieths: Int) -> Walk {
  Walk.new(Frozen.of(Tree.new(stars)), chosen, Threshold { twentieths })
}

fn Walk.outline(self) -> Text {
  words = @steps.map(step => match step.decision {
    :open_own(_) => "own"
    :open_near(_) => "open"
    :group(_) => "group{step.node.members}"
    :alone(id) => "{id}"
    :skip_self => "self"
  })

  words.join(" ")
}

test "a square that ties with the threshold is opened, and one below it is a group" {
  // The pair's square has side 4, and its center of mass is 8 from star 0.
  pair = samples.at([(0.0, 0.0), (8.0, 0.0), (8.0, 0.0)])
  expect walk_of(pair, 0, 10).outline() == "own self open 1 2"
  expect walk_of(pair, 0, 11).outline() == "own self group[1, 2]"
}

test "a far quarter is one mass, beside a star that's counted alone" {
  stars = samples.at([(0.0, 0.0), (8.0, 4.0), (8.0, -4.0), (8.0, 0.0)])
  expect walk_of(stars, 0, 11).outline() == "own self group[1, 3] 2"
}

test "a square that passes the test is still opened if it holds the chosen star" {
  stars = [Star { x: 0.0, y: 0.0, mass: 1.0 }, Star { x: 1.0, y: 1.0, mass: 99.0 }]
  walk = walk_of(stars, 0, 20)
  expect walk.steps[0].decision is :open_own(opening) and opening.passes()
  expect walk.outline() == "own 1 self"
}

test "a star that shares its place is skipped, and its twin is counted" {
  expect walk_of(samples.at([(1.0, 1.0), (1.0, 1.0)]), 1, 40).outline() == "own 0 self"
}

test "a lone star has nothing to pull on it" {
  expect walk_of(samples.at([(1.0, 1.0)]), 0, 10).outline() == "self"
}

test "at a threshold of 0 there are no groups" (grid: samples.GridStars) {
  expect not walk_of(samples.from_grid(grid), 0, 0).steps.any(step => step.decision is :group(_))
}

test "the contributors are all the other stars" (grid: samples.GridStars, pick: u8, at: Threshold) {
  chosen = Int(pick) % grid.size
  var counted = List<StarId>()
  for step in walk_of(samples.from_grid(grid), chosen, at.twentieths).steps {
    if step.decision is :group(_) { counted.extend(step.node.members) }
    if step.decision is :alone(id) { counted.push(id) }
  }

  expect counted.sorted() == List.filled_by(grid.size, id => id).filter(id => id != chosen)
}

test "a step's counterpart is itself or a group around it" (
  grid: samples.GridStars,
  a: Threshold,
  b: Threshold,
) {
  stars = samples.from_grid(grid)
  after = walk_of(stars, 0, b.twentieths)
  for at, step in walk_of(stars, 0, a.twentieths).steps {
    found = after.counterpart_of(step)
    counterpart = after.steps[found]
    expect a != b or found == at
    expect counterpart.node == step.node or counterpart.decision is :group(_)
    expect step.node.members.all(id => counterpart.node.members.has(id))
  }
}
