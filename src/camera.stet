// Which part of the plane the map shows.
import ./square { Square }
import ./vector { Vector }

// Each step of zoom halves the span, as each level of the tree halves a square.
pub data Camera { middle: Vector, span: F64, zoom: Size }

// Centers on `target` as nearly as it can without looking outside `field`.
pub fn Camera.on(target: Vector, field: Square, zoom: Size) -> Camera {
  span = field.side().ldexp(-zoom)
  middle = Vector {
    x: min(max(target.x, field.left + span / 2.0), field.right - span / 2.0),
    y: min(max(target.y, field.bottom + span / 2.0), field.top - span / 2.0),
  }

  Camera { middle, span, zoom }
}

// Returns the closest view of `target`, up to `max_zoom`, that also has all of `square` in it.
pub fn Camera.framing(target: Vector, square: Square, field: Square, max_zoom: Size) -> Camera {
  for zoom in reverse 1..=max_zoom {
    camera = Camera.on(target, field, zoom)
    if camera.shows(square) { return camera }
  }

  Camera.on(target, field, 0)
}

fn Camera.shows(self, square: Square) -> Bool {
  // The slack is for an edge that's shared with the field's, but for rounding.
  reach = @span * 0.501
  @middle.x - square.left <= reach
    and square.right - @middle.x <= reach
    and @middle.y - square.bottom <= reach
    and square.top - @middle.y <= reach
}

test "the camera stays inside the field, and backs off to take in a square" {
  field = Square { left: 0.0, right: 16.0, bottom: 0.0, top: 16.0 }
  corner = Vector { x: 1.0, y: 15.0 }
  expect Camera.on(corner, field, 0) == Camera { middle: field.middle(), span: 16.0, zoom: 0 }
  expect Camera.on(corner, field, 2).middle == Vector { x: 2.0, y: 14.0 }
  expect Camera.framing(corner, field.quarter(:northwest), field, 5).zoom == 1
  expect Camera.framing(corner, field.quarter(:southeast), field, 5).zoom == 0
}
