// The squares that the plane is divided into.
import ./gravity { Star, StarId }
import ./vector { Vector }

// A square is kept as its edges, so that its quarters meet exactly however the numbers round.
pub data Square { left: F64, right: F64, bottom: F64, top: F64 }

pub type Quadrant = northwest | northeast | southwest | southeast

// The edges count as inside.
pub spec fn Square.holds(self, x: F64, y: F64) -> Bool {
  @left <= x <= @right and @bottom <= y <= @top
}

// Returns the smallest square that holds the points, centered on them.
pub fn Square.around(points: [Vector]) -> Square {
  require not points.is_empty()
  proved require every point in points { point.x.abs() <= 1e50 and point.y.abs() <= 1e50 }
  claim every point in points { result.holds(point.x, point.y) }

  var low = points[0], high = points[0]
  for at, point in points {
    invariant -1e50 <= low.x <= high.x <= 1e50 and -1e50 <= low.y <= high.y <= 1e50
    invariant every done in points[..at] { low.x <= done.x <= high.x and low.y <= done.y <= high.y }

    low = Vector { x: min(low.x, point.x), y: min(low.y, point.y) }
    high = Vector { x: max(high.x, point.x), y: max(high.y, point.y) }
  }

  extent = high.minus(low)
  side = if extent == vector.zero { lone_side(low) } else { max(extent.x, extent.y) }
  margin = Vector { x: side - extent.x, y: side - extent.y }.times(0.5)
  Square {
    left: low.x - margin.x,
    right: high.x + margin.x,
    bottom: low.y - margin.y,
    top: high.y + margin.y,
  }
}

// Returns 1, unless the place is so far out that edges that close to it would round onto it.
fn lone_side(place: Vector) -> F64 { max(1.0, 1e-15 * max(place.x.abs(), place.y.abs())) }

// Rounding can make one side a little longer, and the longer one is the safer to test.
pub fn Square.side(self) -> F64 { max(@right - @left, @top - @bottom) }

pub fn Square.middle(self) -> Vector {
  Vector { x: (@left + @right) / 2.0, y: (@bottom + @top) / 2.0 }
}

// Returns false once there's no F64 left between two opposite edges.
pub fn Square.can_divide(self) -> Bool {
  middle = @middle()
  @left < middle.x < @right and @bottom < middle.y < @top
}

// Rounding can leave a star that's on a dividing line short of it, by under this share of the
// outermost square's side.
const line_margin = 1e-14

// In the smallest squares the margin is this share of their own side, so that they're still halved.
const max_line_margin = 1e-5

// Returns where the dividing lines cross, for these members of a square inside `field`. That's the
// middle, unless a star is just short of a line. Then the line moves onto it, so that the star goes
// east or north, and is still inside its quarter.
pub fn Square.crossing(self, field: Square, stars: [Star], members: [StarId]) -> Vector {
  require @can_divide()
  claim result.x <= @middle().x and result.y <= @middle().y

  middle = @middle()
  margin = min(line_margin * field.side(), max_line_margin * @side())
  var crossing = middle
  for id in members {
    star = stars[id]
    if middle.x - star.x < margin { crossing.x = min(crossing.x, star.x) }
    if middle.y - star.y < margin { crossing.y = min(crossing.y, star.y) }
  }

  crossing
}

// A point on a dividing line goes to the east or the north of it.
pub fn quadrant_of(point: Vector, crossing: Vector) -> Quadrant {
  if point.y >= crossing.y {
    if point.x >= crossing.x { :northeast } else { :northwest }
  } else {
    if point.x >= crossing.x { :southeast } else { :southwest }
  }
}

pub fn Square.quarter(self, quadrant: Quadrant, crossing: Vector) -> Square {
  match quadrant {
    :northwest => Square { ..self, right: crossing.x, bottom: crossing.y }
    :northeast => Square { ..self, left: crossing.x, bottom: crossing.y }
    :southwest => Square { ..self, right: crossing.x, top: crossing.y }
    :southeast => Square { ..self, left: crossing.x, top: crossing.y }
  }
}
