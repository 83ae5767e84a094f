// Barnes-Hut as SPEC.md and NOTES.md describe it, for other modules' tests to compare with. It uses
// none of the program's arithmetic, so it rounds differently.
import ./gravity { Star, StarId }
import ./vector { Vector }

pub type Kind = own | opened | group | alone | itself

pub data Area { middle: Vector, side: F64, depth: Size }

// A star that's short of a dividing line by less than this is on it.
fn Area.margin(self) -> F64 { @side * min(1e-14 * 2.0.powi(@depth), 1e-5) }

// A step of the walk. Its forces are zero unless it's a group or a star alone.
pub data Visit {
  kind: Kind,
  area: Area,
  members: List<StarId>,
  center: Vector,
  distance: F64,
  used: Vector,
  exact: Vector,
  // The sum of the sizes of the pulls in `exact`.
  gross: F64,
}

pub fn Visit.ratio(self) -> F64 { @area.side / @distance }

// An s/d that's short of θ by less than a billionth of θ is a tie, which doesn't pass.
pub fn passes(side: F64, distance: F64, theta: F64) -> Bool {
  side <= 0.999_999_999 * theta * distance
}

pub fn Visit.error(self) -> Vector { Vector { x: @used.x - @exact.x, y: @used.y - @exact.y } }

pub fn size_of(force: Vector) -> F64 { (force.x * force.x + force.y * force.y).sqrt() }

fn sum_of(forces: [Vector]) -> Vector {
  Vector { x: forces.sum(force => force.x), y: forces.sum(force => force.y) }
}

fn pull(star: Star, x: F64, y: F64, mass: F64) -> Vector {
  (dx, dy) = (x - star.x, y - star.y)
  strength = star.mass * mass / (dx * dx + dy * dy).pow(1.5)
  Vector { x: strength * dx, y: strength * dy }
}

// Returns this square's step as it would be if its stars were one mass.
pub fn Visit.as_group(self, stars: [Star], chosen: StarId) -> Visit {
  inside = @members.map(id => stars[id])
  pulls = inside.map(each => pull(stars[chosen], each.x, each.y, each.mass))
  Visit {
    ..self,
    kind: :group,
    used: pull(stars[chosen], @center.x, @center.y, inside.sum(each => each.mass)),
    exact: sum_of(pulls),
    gross: pulls.sum(force => size_of(force)),
  }
}

// The stars have to be at different places.
pub fn visits(stars: [Star], chosen: StarId, twentieths: Int) -> List<Visit> {
  xs = stars.map(star => star.x).sorted_by(x => x)
  ys = stars.map(star => star.y).sorted_by(y => y)
  last = stars.size - 1
  field = Area {
    middle: Vector { x: (xs[0] + xs[last]) / 2.0, y: (ys[0] + ys[last]) / 2.0 },
    side: max(xs[last] - xs[0], ys[last] - ys[0]),
    depth: 0,
  }

  everyone: List<StarId> = List.filled_by(stars.size, id => id)
  visits_in(field, everyone, stars, chosen, F64(twentieths) * 0.05)
}

fn visits_in(
  area: Area,
  members: [StarId],
  stars: [Star],
  chosen: StarId,
  theta: F64,
) -> List<Visit> {
  if members.is_empty() { return [] }
  star = stars[chosen]
  inside = members.map(id => stars[id])
  mass = inside.sum(each => each.mass)
  x = inside.sum(each => each.mass * each.x) / mass
  y = inside.sum(each => each.mass * each.y) / mass
  distance = size_of(Vector { x: x - star.x, y: y - star.y })
  kind: Kind = if members.has(chosen) {
    if members.size == 1 { :itself } else { :own }
  } else if members.size == 1 {
    :alone
  } else {
    if passes(area.side, distance, theta) { :group } else { :opened }
  }

  pulls: List<Vector> = if kind is :group | :alone {
    inside.map(each => pull(star, each.x, each.y, each.mass))
  } else {
    []
  }

  exact = sum_of(pulls)
  var found: List<Visit> = [
    Visit {
      kind,
      area,
      members,
      center: Vector { x, y },
      distance,
      used: if kind is :group { pull(star, x, y, mass) } else { exact },
      exact,
      gross: pulls.sum(force => size_of(force)),
    },
  ]

  if kind is :own | :opened {
    for (is_east, is_north) in [(false, true), (true, true), (false, false), (true, false)] {
      middle = Vector {
        x: area.middle.x + area.side * if is_east { 0.25 } else { -0.25 },
        y: area.middle.y + area.side * if is_north { 0.25 } else { -0.25 },
      }

      quarter = Area { middle, side: area.side / 2.0, depth: area.depth + 1 }
      within = members.filter(id => {
        (stars[id].x > area.middle.x - area.margin()) == is_east
          and (stars[id].y > area.middle.y - area.margin()) == is_north
      })

      found.append(visits_in(quarter, within, stars, chosen, theta))
    }
  }

  found
}

pub data Sum {
  used: Vector,
  exact: Vector,
  error: Vector,
  stars: Int,
  groups: Int,
  singles: Int,
  tests: Int,
}

pub fn sum(visits: [Visit]) -> Sum {
  Sum {
    used: sum_of(visits.map(visit => visit.used)),
    exact: sum_of(visits.map(visit => visit.exact)),
    error: sum_of(visits.map(visit => visit.error())),
    stars: visits.sum(visit => if visit.kind is :group | :alone { visit.members.size } else { 0 }),
    groups: visits.count(visit => visit.kind is :group),
    singles: visits.count(visit => visit.kind is :alone),
    tests: visits.count(visit => visit.kind is :own | :opened | :group),
  }
}

// Returns the size of `error` as a share of the exact net force.
pub fn Sum.share(self, error: Vector) -> F64 { size_of(error) / size_of(@exact) }

// Returns the groups, largest error first.
pub fn worst(visits: [Visit]) -> List<Visit> {
  visits.filter(visit => visit.kind is :group).sorted_by(visit => -size_of(visit.error()))
}

// A surveyed star. The model is only for stars that have a net force.
pub data Surveyed { star: StarId, error: F64, pulls: Int }

// Returns all of the stars, which have to be 1,000 or fewer, with the largest error first.
pub fn survey(stars: [Star], twentieths: Int) -> List<Surveyed> {
  everyone = List.filled_by(stars.size, star => {
    total = sum(visits(stars, star, twentieths))
    Surveyed { star, error: total.share(total.error), pulls: total.groups + total.singles }
  })

  everyone.sorted_by(each => (-each.error, each.star))
}

// Returns the smallest error that at least p in 100 of the errors don't exceed.
pub fn percentile(surveyed: [Surveyed], p: Int) -> F64 {
  enough = surveyed.last_where(each => {
    100 * surveyed.count(other => other.error <= each.error) >= p * surveyed.size
  })

  enough?.error else panic("the largest error always is")
}
