// Stars, and Newton's law with G = 1 and no softening.
import ./vector { Vector }

// These ranges take a galaxy in any usual units, and keep every force within what an F64 holds.
pub type Coordinate = F64 where it == 0.0 or 1e-50 <= it.abs() <= 1e50
pub type Mass = F64 where 1e-50 <= it <= 1e50

pub data Star { x: Coordinate, y: Coordinate, mass: Mass }

pub type Stars = List<Star> where it.size > 0

// A star's index in its list.
pub type StarId = Size

// One star, or several that are treated as one.
pub data PointMass { position: Vector, mass: F64 }

pub fn Star.position(self) -> Vector { Vector { x: @x, y: @y } }

pub fn Star.point_mass(self) -> PointMass { PointMass { position: @position(), mass: @mass } }

// A source at the star's own place has no direction to pull in, so it gives no force.
pub fn Star.pull_from(self, source: PointMass) -> Vector {
  offset = source.position.minus(@position())
  distance = offset.length()
  if distance == 0.0 { return vector.zero }
  offset.times(1.0 / distance).times(@mass * source.mass / (distance * distance))
}

// Adds up the pulls of `members`, one by one. Returns their sum, and the sum of their lengths.
pub fn Star.exact_pull_from(self, stars: [Star], members: [StarId]) -> (Vector, F64) {
  claim identical(result.0, sum_of_pulls(self, stars, members))
  claim identical(result.1, sum_of_lengths(self, stars, members))

  var total = vector.zero, gross = 0.0
  for id in members {
    pull = @pull_from(stars[id].point_mass())
    total = total.plus(pull)
    gross += pull.length()
  }

  (total, gross)
}

// A spec needs a value for every id, though the code only passes those of real stars.
pub spec fn pull_of(star: Star, stars: [Star], id: StarId) -> Vector {
  source = stars.get(id) else return Vector { x: 0.0, y: 0.0 }
  star.pull_from(PointMass { position: Vector { x: source.x, y: source.y }, mass: source.mass })
}

pub spec fn sum_of_pulls(star: Star, stars: [Star], members: [StarId]) -> Vector {
  Vector {
    x: members.sum(id => pull_of(star, stars, id).x),
    y: members.sum(id => pull_of(star, stars, id).y),
  }
}

pub spec fn sum_of_lengths(star: Star, stars: [Star], members: [StarId]) -> F64 {
  members.sum(id => pull_of(star, stars, id).length())
}

// Returns the members' whole mass, at their center of mass.
pub fn combine(stars: [Star], members: [StarId]) -> PointMass {
  require not members.is_empty()
  claim is_mass_of(result, stars, members)

  // Measuring from a member keeps the digits of a small clump that's far from the origin.
  origin = stars[members[0]].position()
  var mass = 0.0, moment = vector.zero
  for at, id in members {
    invariant identical(mass, members[..at].sum(done => stars[done].mass))
    invariant identical(
      moment.x,
      members[..at].sum(done => (stars[done].x - origin.x) * stars[done].mass),
    )
    invariant identical(
      moment.y,
      members[..at].sum(done => (stars[done].y - origin.y) * stars[done].mass),
    )

    star = stars[id]
    mass += star.mass
    moment = moment.plus(star.position().minus(origin).times(star.mass))
  }

  PointMass { position: origin.plus(moment.times(1.0 / mass)), mass }
}

// The mass is the members' sum. The position is the first member's, plus the average of the
// members' offsets from it, weighted by their masses.
pub spec fn is_mass_of(point: PointMass, stars: [Star], members: [StarId]) -> Bool {
  if members.size == 0 or any id in members { id >= stars.size } { return false }
  first = stars[members[0]]
  mass = members.sum(id => stars[id].mass)
  x_moment = members.sum(id => (stars[id].x - first.x) * stars[id].mass)
  y_moment = members.sum(id => (stars[id].y - first.y) * stars[id].mass)
  identical(point.mass, mass)
    and identical(point.position.x, first.x + x_moment * (1.0 / mass))
    and identical(point.position.y, first.y + y_moment * (1.0 / mass))
}
