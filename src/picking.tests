import ./camera { Camera }
import ./samples
import ./square { Square }

test "a neighbor is the nearest star that way, and never one at the same place" {
  stars = samples.at([(0.0, 0.0), (0.0, 0.0), (9.0, 0.0), (3.0, 2.0), (1.0, 2.0), (-5.0, -5.0)])
  expect Direction.all.map(direction => neighbor(stars, vector.zero, direction)) == [4, 5, 5, 3]
  expect neighbor(stars, Vector { x: 9.0, y: 0.0 }, :east) is none
}

test "an empty cell picks the nearest star" {
  stars = samples.at([(0.0, 0.0), (0.0, 0.0), (9.0, 0.0), (3.0, 2.0), (1.0, 2.0), (-5.0, -5.0)])
  field = Square { left: -9.0, right: 9.0, bottom: -9.0, top: 9.0 }
  projection = Projection { camera: Camera.on(vector.zero, field, 0), columns: 37, rows: 19 }
  expect projection.point_at(32, 8).distance_to(Vector { x: 7.0, y: 1.0 }) < 1e-12
  expect at_cell(stars, projection, 32, 8) == 2
}

test "stars are numbered from 1" {
  expect by_number("1", 3) == 0 and by_number(" 3 ", 3) == 2
  expect by_number(each("0", "4", "-1", "", "x", "99999999999999999999"), 3) is none
}
