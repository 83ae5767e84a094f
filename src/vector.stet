// A position or a force in the plane. y points up.
pub data Vector { x: F64, y: F64 }

pub const zero = Vector { x: 0.0, y: 0.0 }

pub fn Vector.plus(self, other: Vector) -> Vector { Vector { x: @x + other.x, y: @y + other.y } }

pub fn Vector.minus(self, other: Vector) -> Vector { Vector { x: @x - other.x, y: @y - other.y } }

pub fn Vector.times(self, factor: F64) -> Vector { Vector { x: @x * factor, y: @y * factor } }

// hypot doesn't overflow where the squares would, as they can for a force.
pub fn Vector.length(self) -> F64 { @x.hypot(@y) }

pub fn Vector.distance_to(self, other: Vector) -> F64 { other.minus(self).length() }
