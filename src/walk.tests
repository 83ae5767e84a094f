import ./gravity { Stars }
import ./numbers
import ./samples { walk_of }

fn Walk.outline(self) -> Text {
  words = @steps.map(step => match step.decision {
    :open_own(_) => "own"
    :open_near(_) => "open"
    :group(_) => "group{step.node.members}"
    :alone(id) => "{id}"
    :skip_self => "self"
  })

  words.join(" ")
}

test "a square that ties with the threshold is opened, and one below it is a group" {
  // The pair's square has side 4, and its center of mass is 8 from star 0.
  pair = samples.at([(0.0, 0.0), (8.0, 0.0), (8.0, 0.0)])
  expect walk_of(pair, 0, 10).outline() == "own self open 1 2"
  expect walk_of(pair, 0, 11).outline() == "own self group[1, 2]"
}

// With whole places and masses on the x axis, s/d is a fraction that needs no rounding.
fn expect_as_on_paper(stars: Stars, twentieths: Int) {
  for step in walk_of(stars, 0, twentieths).steps {
    opening = step.decision.opening() else continue
    above = step.node.square.side() * step.node.members.sum(id => stars[id].mass)
    below = step.node.members.sum(id => stars[id].mass * (stars[id].x - stars[0].x))
    passes = 20.0 * above < F64(twentieths) * below
    expect opening.passes() == passes
    expect (step.decision is :group(_)) == (passes and not step.node.members.has(0))
    expect numbers.ratio(opening.ratio()) == ((1000.0 * above / below).floor() / 1000.0).to_fixed(3)
  }
}

test "every small example is decided and shown as it is on paper" {
  (near_mass, far_mass) = (F64(each(1..=4)), F64(each(1..=4)))
  for near in 3..=10 {
    for far in near..=10 {
      stars = [
        Star { x: 2.0, y: 0.0, mass: 1.0 },
        Star { x: F64(near), y: 0.0, mass: near_mass },
        Star { x: F64(far), y: 0.0, mass: far_mass },
      ]

      for twentieths in 0..=max_twentieths { expect_as_on_paper(stars, twentieths) }
    }
  }
}

fn opening_at(ratio: F64, twentieths: Int) -> OpeningTest {
  OpeningTest { side: ratio, distance: 1.0, threshold: Threshold { twentieths } }
}

test "a tie reaches a billionth of the threshold below it" {
  for twentieths in 1..=max_twentieths {
    theta = F64(twentieths) * 0.05
    expect not opening_at(theta * (1.0 - 0.999e-9), twentieths).passes()
    expect opening_at(theta * (1.0 - 1.001e-9), twentieths).passes()
  }
}

test "s/d reads as below the threshold just when it passes, at each float near a tie's edges" {
  for twentieths in 0..=max_twentieths {
    theta = Threshold { twentieths }.value()
    for edge in [theta * (1.0 - 1e-9), theta] {
      var ratio = edge
      for _ in 0..8 { ratio = ratio.nextafter(0.0) }
      for _ in 0..16 {
        shown = numbers.ratio(ratio).to_float() else panic("a small ratio is a number")
        expect (shown < theta) == opening_at(ratio, twentieths).passes()
        ratio = ratio.nextafter(9.0)
      }
    }
  }
}

test "a far quarter is one mass, beside a star that's counted alone" {
  stars = samples.at([(0.0, 0.0), (8.0, 4.0), (8.0, -4.0), (8.0, 0.0)])
  expect walk_of(stars, 0, 11).outline() == "own self group[1, 3] 2"
}

test "a square that passes the test is still opened if it holds the chosen star" {
  stars = [Star { x: 0.0, y: 0.0, mass: 1.0 }, Star { x: 1.0, y: 1.0, mass: 99.0 }]
  walk = walk_of(stars, 0, 20)
  expect walk.steps[0].decision is :open_own(opening) and opening.passes()
  expect walk.outline() == "own 1 self"
}

test "a star that shares its place is skipped, and its twin is counted" {
  expect walk_of(samples.at([(1.0, 1.0), (1.0, 1.0)]), 1, 40).outline() == "own 0 self"
}

test "a lone star has nothing to pull on it" {
  expect walk_of(samples.at([(1.0, 1.0)]), 0, 10).outline() == "self"
}

test "at a threshold of 0 there are no groups" (grid: samples.GridStars) {
  expect not walk_of(samples.from_grid(grid), 0, 0).steps.any(step => step.decision is :group(_))
}

test "the contributors are all the other stars" (grid: samples.GridStars, pick: u8, at: Threshold) {
  chosen = Int(pick) % grid.size
  var counted = List<StarId>()
  for step in walk_of(samples.from_grid(grid), chosen, at.twentieths).steps {
    if step.decision is :group(_) { counted.extend(step.node.members) }
    if step.decision is :alone(id) { counted.push(id) }
  }

  expect counted.sorted() == List.filled_by(grid.size, id => id).filter(id => id != chosen)
}

test "a step's counterpart is itself or a group around it" (
  grid: samples.GridStars,
  a: Threshold,
  b: Threshold,
) {
  stars = samples.from_grid(grid)
  after = walk_of(stars, 0, b.twentieths)
  for at, step in walk_of(stars, 0, a.twentieths).steps {
    found = after.counterpart_of(step)
    counterpart = after.steps[found]
    expect a != b or found == at
    expect counterpart.node == step.node or counterpart.decision is :group(_)
    expect step.node.members.all(id => counterpart.node.members.has(id))
  }
}
