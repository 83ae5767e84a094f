// Finding the star that the student means.
import ./gravity { Star, StarId, Stars }
import ./vector { Vector }

pub table Direction | x: F64 | y: F64 {
  north             | 0.0    | 1.0
  west              | -1.0   | 0.0
  south             | 0.0    | -1.0
  east              | 1.0    | 0.0
}

pub fn nearest(stars: Stars, point: Vector) -> StarId {
  stars.find_min_by(star => point.distance_to(star.position())) else panic("there's always a star")
}

// Returns the nearest star that's within 45° of `direction`, as seen from `from`.
pub fn neighbor(stars: [Star], from: Vector, direction: Direction) -> StarId? {
  var best: StarId? = none, best_distance = F64.infinity()
  for id, star in stars {
    offset = star.position().minus(from)
    ahead = offset.x * direction.x + offset.y * direction.y
    aside = offset.x * direction.y - offset.y * direction.x
    if ahead > 0.0 and aside.abs() <= ahead and offset.length() < best_distance {
      (best, best_distance) = (id, offset.length())
    }
  }

  best
}

// Reads a star's number, which counts from 1.
pub fn by_number(text: Str, count: Size) -> StarId? {
  number = try text.trim().to_int()
  if 1 <= number <= count { number - 1 } else { none }
}
