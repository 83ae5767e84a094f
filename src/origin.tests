import ./catalog { parse }

test "a far axis is measured from its median, as written" {
  expect move_near(parse("26000.4 -1e20 2\n25999.7 -1e20 3\n26000.1 -1e20 4"))
    == parse("0.3 0 2\n-0.4 0 3\n0 0 4")
  expect move_near(parse("0 -0.1\n1 -0.2\n2 -1e50")) == parse("0 0.1\n1 0\n2 -1e50")
}

test "an axis stays as it is if a star is nearer to 0 than to the median, or too near the median" {
  stars =
    parse(each("0.099 0\n0.2 1\n0.3 2", "1e-20 0\n3e-20 0\n5 0\n6 0\n7 0", "1e-50 0\n1.5e-50 0"))
  expect move_near(stars) == stars
}

test "no star ends up farther out, and every gap is kept but for rounding" (stars: Stars) {
  moved = move_near(stars)
  for id, star in stars {
    expect moved[id].x.abs() <= star.x.abs() and moved[id].y.abs() <= star.y.abs()
    gap = moved[id].position().minus(moved[0].position())
    rounding = 1e-15 * (star.position().length() + stars[0].position().length())
    expect gap.distance_to(star.position().minus(stars[0].position())) <= rounding
  }
}
