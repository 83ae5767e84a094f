// Finding the star that the student means.
import ./gravity { Star, StarId, Stars }
import ./plot { Projection }
import ./vector { Vector }

pub table Direction | x: F64 | y: F64 {
  north             | 0.0    | 1.0
  west              | -1.0   | 0.0
  south             | 0.0    | -1.0
  east              | 1.0    | 0.0
}

// Returns the star that's nearest to the middle of a cell. Those that are drawn in the cell come
// first, since one next door can be nearer than they are.
pub fn at_cell(stars: Stars, projection: Projection, column: Int, row: Int) -> StarId {
  middle = projection.point_at(column, row)
  found = stars.find_min_by(star => {
    is_elsewhere = projection.cell_of(star.position()) != (column, row)
    (is_elsewhere, middle.distance_to(star.position()))
  })

  found else panic("there's always a star")
}

// Returns the nearest star that's within 45° of `direction`, as seen from `from`.
pub fn neighbor(stars: [Star], from: Vector, direction: Direction) -> StarId? {
  var best: StarId? = none, best_distance = F64.infinity()
  for id, star in stars {
    offset = star.position().minus(from)
    ahead = offset.x * direction.x + offset.y * direction.y
    aside = offset.x * direction.y - offset.y * direction.x
    if ahead > 0.0 and aside.abs() <= ahead and offset.length() < best_distance {
      (best, best_distance) = (id, offset.length())
    }
  }

  best
}

// Reads a star's number, which counts from 1.
pub fn by_number(text: Str, count: Size) -> StarId? {
  number = try text.trim().to_int()
  if 1 <= number <= count { number - 1 } else { none }
}
