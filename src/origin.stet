// Measures a file's stars from a place among them, if the file's own origin is far away. Floats
// near 26000 hold a gap of 0.3 far less exactly than those near 0 do.
import big { Integer }
import ./gravity { Coordinate, Star, Stars }

// Only the stars' offsets from each other are ever shown, and this leaves those as written.
pub fn move_near(stars: Stars) -> Stars {
  claim result.size == stars.size
    and every id, star in result { identical(star.mass, stars[id].mass) }

  (xs, ys) = (from_median(stars.map(star => star.x)), from_median(stars.map(star => star.y)))
  List.filled_by(stars.size, id => Star { x: xs[id], y: ys[id], mass: stars[id].mass })
}

// Mirrored stars have their median at the center, so from there their pulls cancel exactly.
// Returns the coordinates unchanged if moving them would cost one digits, or put one out of range.
fn from_median(take coordinates: List<Coordinate>) -> List<Coordinate> {
  median = far_median(coordinates) else return coordinates
  moved = coordinates.filter_map(each => Coordinate.of(written_difference(each, median)))
  if moved.size == coordinates.size { moved } else { coordinates }
}

// Returns the median if no coordinate is nearer to 0 than to it, which is README.md's rule.
//
// The two tests together make that rule: a coordinate is nearer to 0 just when it isn't on the
// median's side of 0, or is less than halfway to the median. The first spares most files the sort.
fn far_median(coordinates: [Coordinate]) -> Coordinate? {
  require not coordinates.is_empty()

  is_one_sided = coordinates.all(each => each * coordinates[0] > 0.0)
  if not is_one_sided { return none }
  median = coordinates.sorted_by(coordinate => coordinate)[coordinates.size / 2]
  if coordinates.any(each => each.abs() < median.abs() / 2.0) { none } else { median }
}

// Subtracts in decimals, and only then rounds. A float gives back the digits that it was read
// from, if there were 15 or fewer.
fn written_difference(a: Coordinate, b: Coordinate) -> F64 {
  (a_digits, a_power) = a.decimal_digits() else panic("a coordinate is finite")
  (b_digits, b_power) = b.decimal_digits() else panic("a coordinate is finite")
  power = min(a_power, b_power)
  difference = with_zeros(a_digits, a_power - power).sub(with_zeros(b_digits, b_power - power))
  "{difference}e{power}".to_float() else panic("it's a number, and no larger than a coordinate")
}

fn with_zeros(digits: Int, zeros: Size) -> Integer {
  Integer.from_int(10).pow(zeros).mul_int(digits)
}
