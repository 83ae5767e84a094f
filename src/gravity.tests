fn star(x: Coordinate, y: Coordinate, mass: Mass) -> Star { Star { x, y, mass } }

test "a pull points at its source, and is the product of the masses over the distance squared" {
  force = star(1.0, 1.0, 5.0).pull_from(star(4.0, -3.0, 10.0).point_mass())
  expect force.x.is_near(1.2, 1e-12) and force.y.is_near(-1.6, 1e-12)
}

test "stars at the same place don't pull on each other" {
  expect star(2.0, 3.0, 1.0).pull_from(star(2.0, 3.0, 9.0).point_mass()) == vector.zero
}

test "the exact pull adds up just the members" {
  stars = [star(1.0, 0.0, 1.0), star(0.0, 2.0, 8.0), star(-1.0, 0.0, 100.0)]
  expect star(0.0, 0.0, 1.0).exact_pull_from(stars, [0, 1]) == (Vector { x: 1.0, y: 2.0 }, 3.0)
}

test "the center of mass is nearer the heavier star" {
  stars = [star(9.0, 9.0, 9.0), star(1.0, 2.0, 1.0), star(5.0, 10.0, 3.0)]
  expect combine(stars, [1, 2]) == PointMass { position: Vector { x: 4.0, y: 8.0 }, mass: 4.0 }
}

test "the strongest and the weakest pulls can both be held" {
  next_door = star(1e-50.nextafter(1.0), 0.0, 1e50)
  expect star(1e-50, 0.0, 1e50).pull_from(next_door.point_mass()).length().is_finite()
  expect star(-1e50, -1e50, 1e-50).pull_from(star(1e50, 1e50, 1e-50).point_mass()).length() > 0.0
}

test "two stars pull on each other equally" (a: Star, b: Star) {
  expect a.pull_from(b.point_mass()).plus(b.pull_from(a.point_mass())) == vector.zero
}
