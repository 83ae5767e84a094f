import ./samples

fn check_node(stars: [Star], node: Node) {
  square = node.square
  for id in node.members {
    expect square.left <= stars[id].x <= square.right
    expect square.bottom <= stars[id].y <= square.top
  }

  for child in node.children {
    expect child.depth == node.depth + 1 and not child.members.is_empty()
    check_node(stars, child.value)
  }

  if node.children.is_empty() {
    // Stars share a last square only if they're at one place, or no number is between its edges.
    first = stars[node.members[0]]
    expect node.members.all(id => stars[id].x == first.x and stars[id].y == first.y)
      or square.left.nextafter(F64.infinity()) >= square.right
      or square.bottom.nextafter(F64.infinity()) >= square.top
  } else {
    expect node.children.flat_map(child => child.members).sorted() == node.members
  }
}

fn check_masses_and_sides(stars: [Star], node: Node) {
  members = node.members.map(id => stars[id])
  mass = members.sum(star => star.mass)
  expect node.combined.mass == mass
  expect node.combined.position.x.is_near(members.sum(star => star.mass * star.x) / mass, 1e-12)
  expect node.combined.position.y.is_near(members.sum(star => star.mass * star.y) / mass, 1e-12)
  is_one_place = members.all(star => star.x == members[0].x and star.y == members[0].y)
  expect node.children.is_empty() == is_one_place
  expect node.square.right - node.square.left == node.square.top - node.square.bottom
  for child in node.children {
    expect child.square.side() == node.square.side() / 2.0
    check_masses_and_sides(stars, child.value)
  }
}

test "every star lies in each square that lists it" (stars: Stars) {
  check_node(stars, Tree.new(stars).root.value)
}

test "squares are halved until their stars part, and know their mass" (grid: samples.GridStars) {
  tree = Tree.new(samples.from_grid(grid))
  check_node(tree.stars, tree.root.value)
  check_masses_and_sides(tree.stars, tree.root.value)
}

test "quarters come in reading order, and a star on the lines goes northeast" {
  tree = Tree.new(samples.at([(4.0, 0.0), (0.0, 0.0), (2.0, 2.0), (0.0, 4.0)]))
  expect tree.root.square == Square { left: 0.0, right: 4.0, bottom: 0.0, top: 4.0 }
  expect tree.root.children.map(child => child.members) == [[3], [2], [1], [0]]
}

test "a star is on a line within 1e-14 of the outermost side, or 1e-5 of a tiny square's" {
  // Stars 0 and 1 are in opposite quarters of a square with this side.
  (side, margin) = each((1.0, 1e-14), (0.5.powi(10), 1e-14), (0.5.powi(60), 1e-5 * 0.5.powi(60)))
  (short, is_on_line) = each((0.9 * margin, true), (1.1 * margin, false))
  near = side / 2.0 - short
  stars = samples.at([(0.0, 0.0), (0.75 * side, 0.75 * side), (near, near), (1.0, 1.0)])
  tree = Tree.new(stars)
  check_node(stars, tree.root.value)
  var is_northeast = false
  tree.root.each_down_to(Size.largest(), node => {
    if node.members.has(1) and node.members.has(2) and not node.members.has(0) {
      is_northeast = true
    }
  })

  expect is_northeast == is_on_line
}

test "the closest pair in the widest field is divided as far as numbers allow" {
  stars = samples.at([(1e-50, 1e-50), (1e-50.nextafter(1.0), 1e-50), (1e50, 1e50)])
  check_node(stars, Tree.new(stars).root.value)
}

test "levels count their squares, and the stars that stop there" {
  tree = Tree.new(samples.at([(0.0, 0.0), (3.0, 3.0), (4.0, 4.0), (2.0, 2.0)]))
  expect tree.levels().map(level => (level.side, level.squares, level.settled))
    == [(4.0, 1, 0), (2.0, 2, 1), (1.0, 2, 1), (0.5, 2, 2)]
}
