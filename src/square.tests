import ./samples

test "the outermost square is the smallest around the stars, and centered" (
  grid: samples.GridStars,
) {
  xs = grid.map(star => F64(star.x)).sorted_by(x => x)
  ys = grid.map(star => F64(star.y)).sorted_by(y => y)
  last = grid.size - 1
  extent = max(xs[last] - xs[0], ys[last] - ys[0])
  side = if extent == 0.0 { 1.0 } else { extent }
  square = Square.around(samples.from_grid(grid).map(star => star.position()))
  expect square.right - square.left == side and square.top - square.bottom == side
  expect square.middle() == Vector { x: (xs[0] + xs[last]) / 2.0, y: (ys[0] + ys[last]) / 2.0 }
}

test "a lone place has a square around it, however far out it is" (star: Star) {
  square = Square.around([star.position(), star.position()])
  expect square.left < star.x < square.right and square.bottom < star.y < square.top
}

test "a lone place's square has side 1 as far out as 1e15" {
  expect Square.around([Vector { x: each(0.0, -7.25, 1e15), y: each(0.0, -1e15) }]).side() == 1.0
}
